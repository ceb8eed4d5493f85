import test_tabs { css }
import server/scenarios
import ./account { signed_in }
import ./main { play }
import ./team { Team, ask_by_link, choose, link_for, offer, set_up_team }

with scenarios, test_tabs

// Returns the id of an open offer that has a rival.
fn busy_tuesday() -> Text {
  Team { ann, bo, .. } = set_up_team()
  choose(bo, offer(bo, "Birch", [14]), 14)
  _ = offer(bo, "Cobalt", [9, 12, 13])
  offer(ann, "Donaudampfschifffahrtsgesellschaftskapitänsversicherung", [9, 10, 11])
}

test "every screen fits a phone" {
  set_time_limit(3m)
  play(() => {
    id = busy_tuesday()
    admin = signed_in("admin")
    code = link_for(admin, id)
    ask_by_link(code)
    tab = admin.open_tab("/")
    tab.resize(360, 800)
    paths: List<Text> = [
      "/",
      "/offers",
      "/calls",
      "/people",
      "/new-offer",
      "/offers/{id}",
      "/offers/{id}/hours",
      "/choose#{code}",
    ]
    for path in paths {
      tab.visit(path)
      expect not tab.overflows_horizontally(css("html"))
    }
  })
}

test "clicking and typing at random doesn't break the page" {
  set_time_limit(3m)
  play(() => {
    id = busy_tuesday()
    admin = signed_in("admin")
    paths: List<Text> = ["/", "/offers/{id}", "/offers/{id}/hours", "/choose#{link_for(admin, id)}"]
    admin.open_tab(paths[each(0..4)]).run_random_steps(40)
  })
}
