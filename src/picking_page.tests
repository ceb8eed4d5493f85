import test_tabs { css }
import server/scenarios { becomes_true, wait }
import ../share/customer { Customer }
import ../share/status { Status }
import ./account { signed_in }
import ./hours
import ./main { play }
import ./team {
  Team, cancel, change_hours, choose, march, offer, open_offers, set_up_team, take_back, tuesday,
  withdraw,
}
import ./overview
import ./offers

with scenarios, test_tabs

test "a new offer asks for another hour until it has more than its rivals, and is made once" {
  play(() => {
    Team { ann, bo, .. } = set_up_team()
    _ = (offer(bo, "Birch", [9, 10, 11]), offer(bo, "Cobalt", [9, 10, 11]))
    tab = ann.open_tab("/")
    tab.click("New offer")
    tab.type("Customer", "Acme")
    tab.click("Tue, Mar 2, 9:00 AM: 2 offers")
    expect tab.has_text(css(".verdict"), "Add 2 more hours.")
    tab.click("Tue, Mar 2, 10:00 AM: 2 offers")
    expect tab.has_text(css(".verdict"), "Add another hour.") and tab.is_disabled("Make the offer")
    tab.click("Tue, Mar 2, 1:00 PM: Free")
    expect tab.texts(css(".counts")) == ["3 free hours, 2 rivals"]

    tab.set_network(each(:ok, :lost_reply(1)))
    tab.click("Make the offer")
    wait(45s)
    expect tab.texts(css("h1")) == ["Acme"] and open_offers(ann)[2..] == [[9, 10, 13]]
    tab.visit("/new-offer")
    expect tab.value("Customer") == ""
  })
}

test "an hour that a rival can't share is marked, and can't be offered" {
  play(() => {
    Team { ann, bo, .. } = set_up_team()
    _ = offer(bo, "Birch", [9])
    tab = ann.open_tab("/new-offer")
    tab.click("Tue, Mar 2, 9:00 AM: Spoken for")
    tab.click("Tue, Mar 2, 10:00 AM: Free")
    expect tab.has_text(css(".verdict"), "That would leave Bo's offer with too few hours.")
    expect tab.is_disabled("Make the offer")
    tab.click("Remove Tue, Mar 2, 9:00 AM")
    expect tab.is_enabled("Make the offer")
  })
}

test "an hour that's booked while an offer is being put together drops out of it" {
  play(() => {
    Team { ann, bo, .. } = set_up_team()
    tab = ann.open_tab("/new-offer")
    tab.click("Tue, Mar 2, 9:00 AM: Free")
    tab.click("Tue, Mar 2, 10:00 AM: Free")
    choose(bo, offer(bo, "Birch", [9]), 9)
    expect becomes_true(5s, () => tab.texts(css(".picked button")) == ["Tue, Mar 2, 10:00 AM"])
    expect tab.is_visible("Tue, Mar 2, 9:00 AM is no longer free, so it's been left out.")
  })
}

test "an offer that a rival's overtakes is refused, and what was typed stays" {
  play(() => {
    Team { ann, bo, .. } = set_up_team()
    tab = ann.open_tab("/new-offer")
    tab.click("Tue, Mar 2, 9:00 AM: Free")
    tab.type("Customer", "Acme")
    tab.set_network(:late_request(2s))
    tab.click("Make the offer")
    _ = offer(bo, "Birch", [9, 10])
    expect becomes_true(10s, () => tab.has_text(css("form"), "so it needs 1 more hour"))
    expect tab.value("Customer") == "Acme" and open_offers(ann) == [[9, 10]]
  })
}

test "a negotiator mends an offer that the clock has left short" {
  play(() => {
    Team { ann, bo, .. } = set_up_team()
    (acme, _) = (offer(ann, "Acme", [9, 10]), offer(bo, "Birch", [10, 11]))
    wait(24h)
    tab = ann.open_tab("/offers/{acme}")
    tab.click("Change hours")
    expect tab.has_text(css(".verdict"), "Add another hour.")

    // Bo's offer has nothing to spare, but it's a rival already.
    tab.click("Tue, Mar 2, 11:00 AM: 1 offer")
    tab.click("Tue, Mar 2, 10:00 AM: Picked")
    expect tab.has_text(css(".verdict"), "Add another hour.")
      and tab.is_disabled("Save these hours")
    tab.click("Tue, Mar 2, 2:00 PM: Free")
    tab.click("Save these hours")
    expect tab.address() == "/offers/{acme}" and open_offers(ann) == [[11, 14], [10, 11]]
    expect tab.texts(css(".choices small"))
      == ["This hour has gone by", "Also in Bo's offer", "In no other offer"]
  })
}

test "trying an hour and thinking better of it doesn't drop it once another screen has added it" {
  play(() => {
    Team { ann, .. } = set_up_team()
    acme = offer(ann, "Acme", [9])
    tab = ann.open_tab("/offers/{acme}/hours")
    tab.click("Tue, Mar 2, 11:00 AM: Free")
    tab.click("Tue, Mar 2, 11:00 AM: Picked")
    tab.click("Tue, Mar 2, 12:00 PM: Free")
    change_hours(ann, acme, [11], [])
    tab.click("Save these hours")
    expect open_offers(ann) == [[9, 11, 12]]
  })
}

test "a screen saves what it shows, and follows another's change unless its own clicks differ" {
  play(() => {
    Team { ann, .. } = set_up_team()
    (was_offered, clicks_before, clicks_after) = (each(false, true), each(0..=2), each(0..=1))
    acme = if was_offered { offer(ann, "Acme", [9, 11]) } else { offer(ann, "Acme", [9]) }
    tab = ann.open_tab("/offers/{acme}/hours")
    tile = css(`.tile[aria-label^="Tue, Mar 2, 11:00 AM"]`)
    for _ in 0..clicks_before { tab.click(tile) }

    if was_offered { change_hours(ann, acme, [], [11]) } else { change_hours(ann, acme, [11], []) }

    wait(5s)

    // One click asked for the same change, and two asked for none.
    expect tab.attribute(tile, "aria-pressed") == "{not was_offered}"
    for _ in 0..clicks_after { tab.click(tile) }

    is_wanted = was_offered == (clicks_after == 1)
    expect tab.attribute(tile, "aria-pressed") == "{is_wanted}"
    tab.click("Save these hours")
    expect open_offers(ann)[0].has(11) == is_wanted
  })
}

test "an offer that's withdrawn while its hours are being changed promises its customer nothing" {
  play(() => {
    Team { ann, .. } = set_up_team()
    acme = offer(ann, "Acme", [9])
    tab = ann.open_tab("/offers/{acme}/hours")
    tab.click("Tue, Mar 2, 11:00 AM: Free")
    withdraw(signed_in("admin"), acme)
    wait(5s)
    expect not tab.has_text(css("main"), "This customer will have an hour")
    expect tab.is_visible("This offer has already been withdrawn.")
    tab.click("Go to the offer")
    expect tab.is_visible("Withdrawn by Admin")
  })
}

test "hours can be picked for an offer just when the server would let that person change it" {
  play(() => {
    Team { lee, ann, .. } = set_up_team()
    acme = offer(ann, "Acme", [9])
    ending = each(Status.open, :withdrawn, :booked(march(2, 9)), :canceled(march(2, 9)))
    if ending is :withdrawn { withdraw(ann, acme) }
    if ending is :booked(_) | :canceled(_) { choose(ann, acme, 9) }
    if ending is :canceled(_) { cancel(ann, acme) }

    for viewer in [ann, lee, signed_in("admin")] {
      has_picker = viewer.open_tab("/offers/{acme}/hours").count(css(".verdict")) == 1
      reply = viewer.post_call(Server.offers.change_hours(acme, tuesday([11]), []))
      expect has_picker == (reply.status() == 200)
    }
  })
}

test "the lawyer is told who can change an offer's hours" {
  play(() => {
    Team { lee, ann, .. } = set_up_team()
    tab = lee.open_tab("/offers/{offer(ann, "Acme", [9, 10])}/hours")
    expect tab.texts(css("h1")) == ["Only Ann or an admin can change this offer."]
  })
}

test "a new offer says when the lawyer has no free hours, until one is posted" {
  play(() => {
    Team { lee, ann, .. } = set_up_team()
    for hour in 9..=14 { take_back(lee, hour) }
    tab = ann.open_tab("/new-offer")
    expect tab.texts(css(".verdict"))
      == ["The lawyer has no free hours. Ask for more to be posted."]
    expect tab.is_disabled("Make the offer")

    _ = lee.send(Server.hours.post(tuesday([9])))
    prompt = "Pick a few in the calendar. They may be in other offers too."
    expect becomes_true(5s, () => tab.texts(css(".verdict")) == [prompt])
  })
}

test "a customer's details can be corrected, and carry over to a new offer" {
  play(() => {
    Team { ann, .. } = set_up_team()
    tab = ann.open_tab("/offers/{offer(ann, "Acme", [9])}")
    tab.click("Edit details")
    tab.type("Customer", "Apex")
    tab.type("Their time zone", "new york")
    tab.click("America/New York")
    tab.type("Note for the lawyer", "Liability cap")
    tab.click("Save")
    tab.click("Withdraw")
    tab.click("Withdraw it")
    tab.click("Offer new times")
    tab.click("Tue, Mar 2, 10:00 AM: Free")
    expect tab.texts(css(".picked .muted")) == ["Tue 5:00 AM for them"]
    tab.click("Make the offer")
    expect ann.send(Server.overview.calendar()).offers[0].customer
      == Customer { name: "Apex", note: "Liability cap", zone: "America/New_York" }
  })
}
