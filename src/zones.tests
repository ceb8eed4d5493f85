import test_tabs
import server/scenarios
import ./main { play }
import ./overview
import ./team { set_up_team }

test "a zone is chosen by pasting its name, or part of it, and pressing Enter"
    with scenarios, test_tabs {
  play(() => {
    (search, zone) = each(
      ("America/New_York", "America/New_York"),
      ("new_york", "America/New_York"),
      ("New York", "America/New_York"),
      ("America/Argentina/Buenos_Aires", "America/Argentina/Buenos_Aires"),
    )

    ann = set_up_team().ann
    tab = ann.open_tab("/new-offer")
    tab.click("Tue, Mar 2, 9:00 AM: Free")
    tab.type("Customer", "Acme")
    tab.paste("Their time zone", search)
    tab.press("enter")
    expect tab.value("Their time zone") == zone.replace("_", " ")
    tab.click("Make the offer")
    expect ann.send(Server.overview.calendar()).offers[0].customer?.zone == zone
  })
}
