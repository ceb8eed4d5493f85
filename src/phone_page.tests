// What's in sight on a phone while hours are picked.
import test_tabs { BrowserTab, css }
import server/scenarios
import ./main { play }
import ./team { set_up_team, tab_in_zone }

with scenarios, test_tabs

// Whether all of it is between the bar at the top and the one at the bottom.
fn is_in_sight(tab: BrowserTab, target: Str) -> Bool {
  (box, top, bottom) =
    (tab.bounding_box(target), tab.bounding_box(css(".brand")), tab.bounding_box(css(".shell nav")))
  box.height > 0.0 and top.y + top.height <= box.y and box.y + box.height <= bottom.y
}

test "a phone shows the verdict and the time zone as an hour is picked" {
  play(() => {
    _ = set_up_team()
    tab = tab_in_zone("Ann", "America/Chicago")
    tab.resize(390, 800)
    tab.click("New offer")
    tab.click("Tue, Mar 2, 3:00 AM: Free")
    expect is_in_sight(tab, css(".counts", text: "1 free hour, 0 rivals"))
    expect is_in_sight(tab, css(".verdict .success"))
    expect is_in_sight(tab, css("small", text: "Times in America/Chicago"))
  })
}
