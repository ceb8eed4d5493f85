import test_tabs { css }
import server/scenarios { becomes_true, wait }
import ../share/customer { Customer }
import ./hours
import ./main { play }
import ./team { Team, choose, march, offer, set_up_team, tab_in_zone, take_back, tuesday }
import ./overview
import ./offers

with scenarios, test_tabs

test "each hour says how many offers have it, or whose call it is" {
  play(() => {
    Team { lee, ann, bo } = set_up_team()
    _ = (offer(ann, "Acme", [9, 10, 11]), offer(bo, "Birch", [10, 11, 12]))
    choose(ann, offer(ann, "Cobalt", [12, 13]), 12)
    (lees, bos) = (lee.open_tab("/"), bo.open_tab("/"))
    expect lees.texts(css(".tile strong"))
      == ["1 offer", "2 offers", "2 offers", "Cobalt", "Free", "Free"]
    expect bos.texts(css(".booked strong, .booked small")) == ["Booked", "Ann"]
    expect bos.is_visible("5 free hours for contract calls")
  })
}

test "an hour that the lawyer clicks is posted, and shows on a negotiator's screen" {
  play(() => {
    Team { lee, ann, .. } = set_up_team()
    (lees, anns) = (lee.open_tab("/"), ann.open_tab("/"))
    expect anns.count(css("button.unposted")) == 0
    lees.click("Post Wed, Mar 3, 4:00 PM")
    expect becomes_true(5s, () => anns.is_visible("Wed, Mar 3, 4:00 PM: Free"))
  })
}

test "the week grows to fit an early hour on a Saturday, and the next one is as usual" {
  play(() => {
    Team { lee, .. } = set_up_team()
    _ = lee.send(Server.hours.post([march(6, 7)]))
    tab = lee.open_tab("/")
    expect tab.texts(css("thead th")) == ["Mon 1", "Tue 2", "Wed 3", "Thu 4", "Fri 5", "Sat 6"]
    expect tab.texts(css("tbody th"))[0] == "7:00 AM" and tab.is_disabled("Previous week")
    tab.click("Next week")
    expect tab.texts(css("thead th")) == ["Mon 8", "Tue 9", "Wed 10", "Thu 11", "Fri 12"]
    expect tab.texts(css("tbody th"))[0] == "9:00 AM"
  })
}

test "an hour is in the column and row of the reader's own time zone" {
  play(() => {
    _ = set_up_team()
    tab = tab_in_zone("Ann", "Pacific/Honolulu")
    expect tab.attribute(css("tr:last-child td:nth-of-type(1) button"), "aria-label")
      == "Mon, Mar 1, 11:00 PM: Free"
    expect tab.attribute(css("tr:first-child td:nth-of-type(2) button"), "aria-label")
      == "Tue, Mar 2, 12:00 AM: Free"
  })
}

test "in India, the hours are at half past" {
  play(() => {
    _ = set_up_team()
    tab = tab_in_zone("Ann", "Asia/Kolkata")
    expect tab.is_visible("Tue, Mar 2, 2:30 PM: Free")
    expect tab.texts(css("tbody th"))[0] == "9:30 AM"
  })
}

test "a day at either end of time doesn't break the calendar" {
  play(() => {
    tab = set_up_team().lee.open_tab("/?day=0000-01-01")
    expect tab.is_visible("Week of Mar 1, 2027")
    tab.visit("/?day=9999-12-31")
    tab.click("Next week")
    expect tab.is_visible("Week of Dec 27, 9999")
  })
}

test "the lawyer posts a pattern of hours, which skips what has begun or is posted already" {
  play(() => {
    tab = set_up_team().lee.open_tab("/")
    tab.click("Post hours")
    tab.type("Last day", "2027-03-08")
    tab.click("Wed")
    tab.click("Post them")

    // Monday has two hours left, and Thursday, Friday and the next Monday have three each.
    expect tab.is_visible("Posted 11 new hours.")
      and tab.is_visible("17 free hours for contract calls")
    expect tab.is_visible("Fri, Mar 5, 11:00 AM: Free")
      and tab.is_visible("Post Fri, Mar 5, 12:00 PM")
  })
}

test "a pattern keeps to the lawyer's clock when daylight saving begins" {
  play(() => {
    Team { lee, .. } = set_up_team()
    tab = tab_in_zone("Lee", "America/New_York")
    tab.click("Post hours")
    tab.type("First day", "2027-03-12")
    tab.type("Last day", "2027-03-15")
    tab.type("Until", "9")
    tab.click("Post them")
    expect tab.is_visible("Choose a time that's after the start.")
    tab.type("Until", "10")
    tab.click("Post them")
    expect lee.send(Server.overview.calendar()).free_hours()[6..] == [march(12, 14), march(15, 13)]
  })
}

test "a pattern is refused if its days are backward, or if it has no hour to post" {
  play(() => {
    Team { lee, .. } = set_up_team()
    (first_day, last_day, refusal) = each(
      ("2027-03-05", "2027-03-04", "Choose a day that's up to a year after the first."),
      ("2027-03-06", "2027-03-07", "Choose at least one hour that's still to come."),  // a weekend
    )

    tab = lee.open_tab("/")
    tab.click("Post hours")
    tab.type("First day", first_day)
    tab.type("Last day", last_day)
    tab.click("Post them")
    expect tab.is_visible(refusal)
    expect lee.send(Server.overview.calendar()).posted.keys() == tuesday([9, 10, 11, 12, 13, 14])
  })
}

test "the lawyer takes back a spare hour, and is told who needs another" {
  play(() => {
    Team { lee, ann, .. } = set_up_team()
    _ = offer(ann, "Acme", [9, 10])
    tab = lee.open_tab("/")
    tab.click("Tue, Mar 2, 9:00 AM: 1 offer")
    tab.click("Take this hour back")
    expect tab.is_visible("Post Tue, Mar 2, 9:00 AM")
    tab.click("Tue, Mar 2, 10:00 AM: 1 offer")
    expect tab.has_text(css("dialog"), "It's needed by Ann's offer to Acme.")
    expect tab.is_disabled("Take this hour back")
  })
}

test "a negotiator sees their own offers' rivals and remaining choices, as others book" {
  play(() => {
    Team { ann, bo, .. } = set_up_team()
    tab = ann.open_tab("/")
    expect tab.is_visible("No customer is choosing a time right now.")
    _ = offer(ann, "Acme", [9, 10, 11, 12, 13])
    (birch, _) = (offer(bo, "Birch", [9, 10]), offer(bo, "Cobalt", [13, 14]))
    expect becomes_true(5s, () => tab.texts(css(".counts")) == ["5 free hours, 2 rivals"])
    expect tab.count(css(".at-risk")) == 2 and tab.count(css(".safe")) == 3

    choose(bo, birch, 10)
    expect becomes_true(5s, () => tab.texts(css(".counts")) == ["4 free hours, 1 rival"])
    expect tab.texts(css(".offer-card li"))
      == ["9:00 AM", "11:00 AM", "12:00 PM", "1:00 PM"].map(time => "Tue, Mar 2, {time}")
    tab.hover(css(".offer-card"))
    expect tab.count(css("[data-lit]")) == 4
  })
}

test "an offer is flagged a day before the clock leaves it short, and goes first once it has" {
  play(() => {
    Team { lee, ann, bo } = set_up_team()
    _ = (offer(bo, "Birch", [10, 11, 12]), offer(ann, "Acme", [9, 10]))
    today = lee.open_tab("/")
    expect today.texts(css("h3, .badge")) == ["Birch", "Covered", "Acme", "Add an hour soon"]
    today.close()

    wait(24h)
    tomorrow = lee.open_tab("/")
    expect tomorrow.texts(css("h3, .badge"))
      == ["Acme", "Needs another hour", "Birch", "Add an hour soon"]
    expect tomorrow.count(css(".missing")) == 1
  })
}

test "the lawyer clears a day, apart from what customers have been offered or have booked" {
  play(() => {
    Team { lee, ann, .. } = set_up_team()
    _ = offer(ann, "Acme", [9, 10])
    choose(ann, offer(ann, "Birch", [11]), 11)
    tab = lee.open_tab("/")
    tab.click("Take hours back")
    tab.type("Last day", "2027-03-02")
    tab.type("Until", "14")
    tab.click("Take them back")
    expect tab.is_visible("Took back 2 hours.")
    expect tab.is_visible("Kept 3 that customers have been offered or have booked.")
    expect tab.texts(css(".tile strong")) == ["1 offer", "1 offer", "Birch", "Free"]
  })
}

test "an hour that's under way is neither free nor on offer" {
  play(() => {
    Team { ann, .. } = set_up_team()
    _ = offer(ann, "Acme", [9, 10])
    wait(24h)
    tab = ann.open_tab("/")
    expect tab.is_visible("5 free hours for contract calls")
    expect tab.is_visible("Tue, Mar 2, 9:00 AM: Passed") and tab.count(css(".faces .avatar")) == 1
  })
}

test "the dialog of an hour that went by without a call can only be closed" {
  play(() => {
    Team { lee, ann, .. } = set_up_team()
    _ = offer(ann, "Acme", [9, 10])
    wait(24h + 1m)
    tab = lee.open_tab("/")
    tab.click("Tue, Mar 2, 9:00 AM: Passed")
    expect tab.texts(css("dialog p")) == ["This hour went by without a call."]
    expect tab.texts(css("dialog button")) == ["Close"]
  })
}

test "an hour that's taken back while someone is looking at it isn't called free" {
  play(() => {
    Team { lee, ann, .. } = set_up_team()
    tab = ann.open_tab("/")
    tab.click("Tue, Mar 2, 9:00 AM: Free")
    take_back(lee, 9)
    wait(5s)
    expect tab.texts(css("dialog p")) == ["The lawyer has taken this hour back."]
  })
}

test "an open dialog says that its hour is available just when it can still be offered" {
  play(() => {
    Team { lee, ann, bo } = set_up_team()
    wait(24h - 2m)
    tab = ann.open_tab("/")
    tab.click("Tue, Mar 2, 9:00 AM: Free")
    if each(false, true) {
      birch = offer(bo, "Birch", [9, 10])
      if each(false, true) { choose(bo, birch, 9) }
    }

    // This is refused if the hour is booked.
    if each(false, true) { _ = lee.post_call(Server.hours.take_back(march(2, 9))) }
    wait(each(5s, 3m))  // The longer wait lets the hour begin.

    words = tab.texts(css("dialog p"))[0]
    reply = ann.post_call(Server.offers.make(tuesday([9, 14]), Customer { name: "Acme" }))
    expect (words.contains("is free") or words.contains("is on offer")) == (reply.status() == 200)
  })
}
