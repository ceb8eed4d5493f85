import test_tabs { css }
import server/scenarios { becomes_true, wait }
import ../share/customer { Customer }
import ./hours
import ./main { play }
import ./team {
  Team, booked_calls, cancel, change_hours, choose, offer, open_offers, set_up_team, take_back,
  tuesday,
}
import ./offers

with scenarios, test_tabs

test "a negotiator confirms the customer's choice, whatever the network does" {
  play(() => {
    Team { ann, bo, .. } = set_up_team()
    (acme, _) = (offer(ann, "Acme", [9, 10, 11]), offer(bo, "Birch", [11, 12]))
    tab = ann.open_tab("/")
    tab.click("Acme")
    expect tab.texts(css(".choices small"))
      == ["In no other offer", "In no other offer", "Also in Bo's offer"]
    expect tab.has_text(css(".cover"), "haven't chosen by Tue, Mar 2, 10:00 AM")
    expect tab.texts(css(".cover li small")) == ["Bo"]

    tab.click("Confirm Tue, Mar 2, 10:00 AM")
    tab.set_network(each(:ok, :lost_request(1), :lost_reply(1)))
    tab.click("Book it")
    wait(45s)
    expect tab.texts(css(".outcome p, .outcome h2")) == ["Booked by Ann", "Tue, Mar 2, 10:00 AM"]
    expect booked_calls(ann) == [(10, acme)]
  })
}

test "the second to confirm an hour is told who got it, and what's left" {
  play(() => {
    Team { ann, bo, .. } = set_up_team()
    (acme, birch) = (offer(ann, "Acme", [9, 10]), offer(bo, "Birch", [9, 10]))
    tab = bo.open_tab("/offers/{birch}")
    tab.click("Confirm Tue, Mar 2, 9:00 AM")
    tab.set_network(:late_request(2s))
    tab.click("Book it")
    choose(ann, acme, 9)
    expect becomes_true(10s, () => tab.is_visible("Ann booked that hour first."))
    expect tab.texts(css(".choices small")) == ["Booked by Ann", "In no other offer"]
    expect tab.texts(css(".choices strong")) == ["Tue, Mar 2, 10:00 AM"]
  })
}

test "an offer says how it lost each hour" {
  play(() => {
    Team { lee, ann, bo } = set_up_team()
    (acme, birch) = (offer(ann, "Acme", [9, 10, 11, 12]), offer(bo, "Birch", [13, 14]))
    take_back(lee, 10)
    take_back(lee, 11)
    _ = lee.send(Server.hours.post(tuesday([11])))
    change_hours(bo, birch, [11], [])
    choose(bo, birch, 11)
    cancel(bo, birch)
    wait(24h)
    expect ann.open_tab("/offers/{acme}").texts(css(".choices small")) == [
      "This hour has gone by",
      "Taken back by the lawyer",
      "Free again, but no longer in this offer",
      "In no other offer",
    ]
  })
}

test "a short offer asks for another hour, and a rival is warned before taking its last" {
  play(() => {
    Team { ann, bo, .. } = set_up_team()
    (acme, birch) = (offer(ann, "Acme", [9, 10]), offer(bo, "Birch", [10, 11]))
    wait(24h)
    expect ann.open_tab("/offers/{acme}").has_text(css(".alert"), "Add another hour, or withdraw")
    tab = bo.open_tab("/offers/{birch}")
    tab.click("Confirm Tue, Mar 2, 10:00 AM")
    expect tab.has_text(css("dialog"), "This is the last hour of Ann's offer")
  })
}

test "an hour that's in two of a colleague's offers names them once" {
  play(() => {
    Team { ann, bo, .. } = set_up_team()
    _ = (offer(bo, "Birch", [9, 10, 11]), offer(bo, "Cobalt", [9, 10, 11]))
    expect ann.open_tab("/offers/{offer(ann, "Acme", [9, 10, 13])}").texts(css(".choices small"))
      == ["Also in 2 of Bo's offers", "Also in 2 of Bo's offers", "In no other offer"]
  })
}

test "withdrawing asks first" {
  play(() => {
    Team { ann, .. } = set_up_team()
    tab = ann.open_tab("/offers/{offer(ann, "Acme", [9])}")
    tab.click("Withdraw")
    tab.click("Keep it")
    expect open_offers(ann) == [[9]]
    tab.click("Withdraw")
    tab.click("Withdraw it")
    expect tab.is_visible("Withdrawn by Ann") and open_offers(ann).is_empty()
  })
}

test "the lawyer can read an offer and cancel its call, and a rival can't open it" {
  play(() => {
    Team { lee, ann, bo } = set_up_team()
    acme = offer(ann, "Acme", [9])
    expect bo.open_tab("/offers/{acme}").is_visible("That's someone else's offer.")
    tab = lee.open_tab("/offers/{acme}")
    expect tab.is_visible("Their choices") and tab.count(css("main button")) == 0

    choose(ann, acme, 9)
    wait(5s)
    tab.click("Cancel the call")
    tab.click("Cancel it")
    expect tab.is_visible("Canceled by Lee")
  })
}

test "the message for the customer has just the hours that remain, in their time zone" {
  play(() => {
    Team { ann, bo, .. } = set_up_team()
    in_hawaii = Customer { name: "Acme", zone: "Pacific/Honolulu" }
    acme = ann.send(Server.offers.make(tuesday([9, 10, 11]), in_hawaii))
    choose(bo, offer(bo, "Birch", [10, 12]), 10)
    tab = ann.open_tab("/offers/{acme}")
    expect tab.is_visible("Tue, Mar 2, 9:00 AM (Mon 11:00 PM for them)")
    tab.click("Copy the message")
    expect tab.copied() == """
      Our lawyer can join a one-hour call at one of these times (Pacific/Honolulu time):

      • Monday, March 1, 2027 at 11:00 PM
      • Tuesday, March 2, 2027 at 1:00 AM

      Let me know what suits you, and I'll confirm it.
      """
  })
}

test "a booked call can be downloaded for another calendar" {
  play(() => {
    Team { lee, ann, .. } = set_up_team()
    acme = offer(ann, "Acme", [9, 10])
    choose(ann, acme, 10)
    tab = lee.open_tab("/offers/{acme}")
    tab.click("Add to my calendar")
    expect tab.downloads()[0].body.contains(
      "DTSTART:20270302T100000Z\r\nDTEND:20270302T110000Z\r\nSUMMARY:Contract call with Acme\r\n"
    )
  })
}
