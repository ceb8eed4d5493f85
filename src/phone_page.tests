// What's in sight on a phone while hours are picked.
import test_tabs { BrowserTab, css }
import server/scenarios { wait }
import ./main { play }
import ./team { Team, offer, set_up_team, tab_in_zone }

with scenarios, test_tabs

// Whether all of it is between the bar at the top and the one at the bottom.
fn is_in_sight(tab: BrowserTab, target: Str) -> Bool {
  (box, top, bottom) =
    (tab.bounding_box(target), tab.bounding_box(css(".brand")), tab.bounding_box(css(".shell nav")))
  box.height > 0.0 and top.y + top.height <= box.y and box.y + box.height <= bottom.y
}

test "a phone shows the verdict and the time zone as an hour is picked" {
  play(() => {
    _ = set_up_team()
    tab = tab_in_zone("Ann", "America/Chicago")
    tab.resize(390, 800)
    tab.click("New offer")
    tab.click("Tue, Mar 2, 3:00 AM: Free")
    expect is_in_sight(tab, css(".counts", text: "1 free hour, 0 rivals"))
    expect is_in_sight(tab, css(".verdict .success"))
    expect is_in_sight(tab, css("small", text: "Times in America/Chicago"))
  })
}

// Scrolls from the top of the screen to its form, and looks at the verdict all the way.
fn expect_verdict(tab: BrowserTab, counts: Str, can_be_saved: Bool) {
  expect tab.is_enabled(css("form .primary")) == can_be_saved
  for distance in [-2_000.0, 300.0, 2_000.0] {
    tab.scroll_by(css(".shell > header"), 0.0, distance)
    expect is_in_sight(tab, css(".counts", text: counts)) and is_in_sight(tab, css(".verdict"))
    saving = if can_be_saved { "Can be saved" } else { "Can't be saved" }
    expect is_in_sight(tab, css(".badge", text: saving))
  }

  expect not tab.bounding_box(css(".verdict")).overlaps(tab.bounding_box(css("form")))
}

test "each verdict stays in sight on both screens, however far they're scrolled" {
  set_time_limit(3m)
  play(() => {
    Team { ann, bo, .. } = set_up_team()
    (acme, _, _) =
      (offer(ann, "Acme", [9, 10]), offer(bo, "Birch", [10, 11, 12]), offer(bo, "Cobalt", [14]))
    wait(24h)
    tab = ann.open_tab("/offers/{acme}/hours")
    tab.resize(390, 800)

    // It's short, but no shorter than it was.
    expect_verdict(tab, "1 free hour, 1 rival", can_be_saved: true)
    tab.click("Tue, Mar 2, 2:00 PM: Spoken for")
    expect_verdict(tab, "2 free hours, 2 rivals", can_be_saved: false)

    tab.visit("/new-offer")
    tab.click("Tue, Mar 2, 12:00 PM: 1 offer")
    expect_verdict(tab, "1 free hour, 1 rival", can_be_saved: false)
    tab.click("Tue, Mar 2, 1:00 PM: Free")
    expect_verdict(tab, "2 free hours, 1 rival", can_be_saved: true)
  })
}

test "every screen that has a week names its time zone on a phone" {
  play(() => {
    acme = offer(set_up_team().ann, "Acme", [9])
    tab = tab_in_zone("Ann", "America/North_Dakota/New_Salem")
    tab.resize(390, 800)
    paths: List<Text> = ["/", "/new-offer", "/offers/{acme}/hours"]
    for path in paths {
      tab.visit(path)
      expect is_in_sight(tab, css("small", text: "Times in America/North Dakota/New Salem"))
      expect not tab.overflows_horizontally(css("html"))
    }
  })
}
