// The sentences that name several offers.
import test_tabs { css }
import server/scenarios { wait }
import ./main { play }
import ./people { invited }
import ./team { Team, offer, set_up_team, take_back }

with scenarios, test_tabs

test "an hour's other offers are counted by colleague, even if two have one name" {
  play(() => {
    Team { ann, bo, .. } = set_up_team()
    (namesake, _) = invited("Bo", mailbox: "bob")
    (bos, namesakes, own, words) = each(
      (1, 0, 0, "Bo's offer"),
      (3, 0, 0, "3 of Bo's offers"),
      (2, 1, 0, "2 of Bo's offers and Bo's offer"),
      (2, 0, 1, "2 of Bo's offers and your offer to Apex"),
    )

    // Each round has one of each, so that a colleague's offers aren't next to each other.
    for round in 0..3 {
      if round < bos { _ = offer(bo, "Birch", [9, 10, 11, 12]) }
      if round < namesakes { _ = offer(namesake, "Cobalt", [9, 10, 11, 12]) }
      if round < own { _ = offer(ann, "Apex", [9, 10, 11, 12]) }
    }

    tab = ann.open_tab("/offers/{offer(ann, "Acme", [9, 10, 11, 12])}")
    expect tab.texts(css(".choices small"))[0] == "Also in {words}"
  })
}

test "each warning and refusal counts a colleague's offers in the same way" {
  play(() => {
    Team { lee, ann, bo } = set_up_team()
    _ = (offer(bo, "Birch", [9, 10]), offer(bo, "Cobalt", [9, 10]))
    refusal = "That would leave 2 of Bo's offers with too few hours."
    expect offer(ann, "Acme", [10, 11, 12]) fails e and e.message.starts_with(refusal)
    picker = ann.open_tab("/new-offer")
    picker.click("Tue, Mar 2, 10:00 AM: Spoken for")
    expect picker.has_text(css(".verdict"), refusal)

    // The lawyer may know the customers.
    named = "2 of Bo's offers (Birch and Cobalt)"
    expect take_back(lee, 9) fails e and e.message.contains(named)
    calendar = lee.open_tab("/")
    calendar.click("Tue, Mar 2, 9:00 AM: 2 offers")
    expect calendar.has_text(css("dialog"), "It's needed by {named}.")
  })
}

test "a negotiator is told how many of a colleague's offers they would leave with no hours" {
  play(() => {
    Team { ann, bo, .. } = set_up_team()
    _ = (offer(bo, "Birch", [9, 10, 11]), offer(bo, "Cobalt", [9, 10, 11]))
    acme = offer(ann, "Acme", [11, 12, 13])
    wait(25h)
    tab = ann.open_tab("/offers/{acme}")
    tab.click("Confirm Tue, Mar 2, 11:00 AM")
    expect tab.has_text(css("dialog"), "This is the last hour of 2 of Bo's offers,")
  })
}
