import test_tabs
import server/scenarios
import ./account { signed_in }
import ./main { play }
import ./overview
import ./team { set_up_team }

test "a zone is chosen by pasting its name, or part of it, and pressing Enter"
    with scenarios, test_tabs {
  play(() => {
    (search, zone) = each(
      ("America/New_York", "America/New_York"),
      ("new_york", "America/New_York"),
      ("New York", "America/New_York"),
      ("America/Argentina/Buenos_Aires", "America/Argentina/Buenos_Aires"),
    )

    ann = set_up_team().ann
    tab = ann.open_tab("/new-offer")
    tab.click("Tue, Mar 2, 9:00 AM: Free")
    tab.type("Customer", "Acme")
    tab.paste("Their time zone", search)
    tab.press("enter")
    expect tab.value("Their time zone") == zone.replace("_", " ")
    tab.click("Make the offer")
    expect ann.send(Server.overview.calendar()).offers[0].customer?.zone == zone
  })
}

// Enter takes the first.
test "each zone that can be chosen is the first that its name finds, however it's spaced"
    with scenarios {
  set_time_limit(3m)
  play(() => {
    admin = signed_in("admin")
    for name in tzdata.names().filter(is_a_place) {
      for search in Set.of([name, name.replace("_", " ")]) {
        expect admin.send(Server.zones.matching(search)).first() == name
      }
    }
  })
}
