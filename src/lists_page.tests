import test_tabs { css }
import server/scenarios { wait }
import ./main { play }
import ./team { Team, cancel, choose, offer, set_up_team, withdraw }

with scenarios, test_tabs

test "the lawyer's table has every offer, newest first, and a negotiator's has their own" {
  play(() => {
    Team { lee, ann, bo } = set_up_team()
    choose(ann, offer(ann, "Acme", [9, 10]), 10)
    wait(1m)
    withdraw(bo, offer(bo, "Birch", [9]))
    wait(1m)
    _ = offer(ann, "Cobalt", [9])

    lees = lee.open_tab("/offers")
    expect lees.texts(css(".row-link, td .badge"))
      == ["Cobalt", "Open", "Birch", "Withdrawn", "Acme", "Booked"]
    expect lees.has_text(css("tr", showing: "Acme"), "Mar 2, 2027, 10:00 AM")
    expect ann.open_tab("/offers").texts(css(".row-link")) == ["Cobalt", "Acme"]
  })
}

test "calls are listed in order until they're over, unless they've been canceled" {
  play(() => {
    Team { lee, ann, bo } = set_up_team()
    choose(ann, offer(ann, "Acme", [12]), 12)
    choose(bo, offer(bo, "Birch", [10]), 10)
    choose(bo, offer(bo, "Cobalt", [9]), 9)
    delta = offer(bo, "Delta", [13])
    choose(bo, delta, 13)
    cancel(bo, delta)
    wait(25h)
    expect lee.open_tab("/calls").texts(css(".agenda strong, .agenda a"))
      == ["10:00 AM", "Birch", "12:00 PM", "Acme"]
    expect bo.open_tab("/calls").texts(css(".agenda a")) == ["Birch"]
  })
}

test "each list says when it's empty" {
  play(() => {
    tab = set_up_team().ann.open_tab("/offers")
    expect tab.is_visible("No offers have been made yet.")
    tab.click("Calls")
    expect tab.has_text(css(".empty"), "their call is listed here")
  })
}
