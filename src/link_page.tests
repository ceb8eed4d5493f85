// An offer's link, as its negotiator and their colleagues see it.
import test_tabs { BrowserTab, css }
import server/scenarios { TestClient, becomes_true }
import ./account { signed_in }
import ./links
import ./main { play }
import ./team {
  Team, ask_by_link, change_hours, choose, choose_by_link, code_of, link_for, offer, set_up_team,
  withdraw,
}

with scenarios, test_tabs

const opening = """
  Our lawyer can join a one-hour call at this time (UTC time):

  • Tuesday, March 2, 2027 at 9:00 AM
  """

const without_link = "{opening}\n\nLet me know what suits you, and I'll confirm it."

fn address(code: Text?) -> Text {
  "https://app.example/choose#{code else panic("it has no link")}"
}

fn message(tab: BrowserTab) -> Text? {
  tab.click("Copy the message")
  tab.copied()
}

test "the message ends with the link for as long as there is one" {
  play(() => {
    Team { ann, .. } = set_up_team()
    acme = offer(ann, "Acme", [9])
    tab = ann.open_tab("/offers/{acme}")
    expect message(tab) == without_link

    tab.click("Make a link")
    first = address(code_of(ann, acme))
    expect message(tab) == "{opening}\n\nChoose one here: {first}"
    tab.click("Copy the link")
    expect tab.copied() == first

    office = signed_in("admin").open_tab("/offers/{acme}")
    office.click("Replace")
    office.click("Replace it")
    second = address(code_of(ann, acme))
    expect second != first and becomes_true(5s, () => tab.is_visible(second))

    tab.click("Turn off")
    tab.click("Keep it")
    expect message(tab) == "{opening}\n\nChoose one here: {second}"
    tab.click("Turn off")
    tab.click("Turn it off")
    expect message(tab) == without_link and tab.is_visible("Make a link")
  })
}

test "nothing that's sent to the lawyer or a rival has the link in it" {
  play(() => {
    Team { lee, ann, bo } = set_up_team()
    (acme, birch) = (offer(ann, "Acme", [9, 10]), offer(bo, "Birch", [10, 11]))
    code = link_for(ann, acme)
    tab = each(lee, bo).open_tab("/")
    paths: List<Text> = ["/offers", "/offers/{birch}", "/offers/{acme}/hours", "/offers/{acme}"]
    for path in paths { tab.visit(path) }
    expect not tab.received_text().contains(code) and not tab.screen().contains("customer's link")
  })
}

test "an offer that has ended shows its link until that's turned off, and then offers no other" {
  play(() => {
    Team { ann, .. } = set_up_team()
    acme = offer(ann, "Acme", [9])
    code = link_for(ann, acme)
    choose(ann, acme, 9)
    tab = ann.open_tab("/offers/{acme}")
    expect tab.is_visible(address(code)) and tab.is_visible("Replace")
    tab.click("Turn off")
    tab.click("Turn it off")
    expect not tab.is_visible("The customer's link") and not tab.is_visible("Make a link")
  })
}

const mark = "Wants other times"

// Whether Ann's offer is marked on its screen, among its rival's rivals, in the table, beside the
// calendar and in its hour's dialog. No other offer may be.
fn marks(viewer: TestClient, own_screen: Str, rivals_screen: Str) -> List<Bool> {
  tab = viewer.open_tab("/offers/{own_screen}")
  var seen: List<Bool> = [tab.count(css("main .badge", text: mark)) == 1]
  for (path, listing) in [
    ("/offers/{rivals_screen}", ".cover li"),
    ("/offers", "tbody tr"),
    ("/", ".offer-card"),
  ] {
    tab.visit(path)
    seen.push(has_mark(tab, listing))
  }

  tab.click("Tue, Mar 2, 9:00 AM: 2 offers")
  seen.push(has_mark(tab, "dialog li"))
  tab.close()
  seen
}

fn has_mark(tab: BrowserTab, listing: Str) -> Bool {
  marked = tab.texts(css(listing)).filter(text => text.contains(mark))
  expect marked.all(text => text.contains("Acme"))
  marked.size == 1
}

test "its negotiator and staff see that an offer wants other times, wherever it's listed" {
  play(() => {
    Team { lee, ann, bo } = set_up_team()
    (acme, apex) = (offer(ann, "Acme", [9, 10, 11]), offer(ann, "Apex", [9, 12]))
    birch = offer(bo, "Birch", [10, 14])
    ask_by_link(link_for(ann, acme))
    ann.send(Server.links.turn_off(acme))
    viewer = each(ann, lee, signed_in("admin"))
    expect marks(viewer, acme, apex) == [true; 5]

    rival = bo.open_tab("/offers/{birch}")
    expect not rival.screen().contains(mark)
    rival.visit("/")
    rival.click("Tue, Mar 2, 10:00 AM: 2 offers")
    expect not rival.screen().contains(mark)

    change_hours(ann, acme, [13], [11])
    expect marks(viewer, acme, apex) == [false; 5]
  })
}

test "the mark goes however the offer ends" {
  play(() => {
    Team { ann, .. } = set_up_team()
    acme = offer(ann, "Acme", [9])
    (code, tab) = (link_for(ann, acme), ann.open_tab("/offers"))
    ask_by_link(code)
    expect becomes_true(5s, () => tab.screen().contains(mark))
    match each(0..3) {
      0 => choose_by_link(code, 9)
      1 => choose(ann, acme, 9)
      else => withdraw(ann, acme)
    }

    expect becomes_true(5s, () => not tab.screen().contains(mark))
  })
}
