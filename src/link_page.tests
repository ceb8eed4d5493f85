// An offer's link, as its negotiator and their colleagues see it.
import test_tabs { BrowserTab, css }
import server/scenarios { becomes_true }
import ./account { signed_in }
import ./main { play }
import ./team { Team, choose, code_of, link_for, offer, set_up_team }

with scenarios, test_tabs

const opening = """
  Our lawyer can join a one-hour call at this time (UTC time):

  • Tuesday, March 2, 2027 at 9:00 AM
  """

const without_link = "{opening}\n\nLet me know what suits you, and I'll confirm it."

fn address(code: Text?) -> Text {
  "https://app.example/choose#{code else panic("it has no link")}"
}

fn message(tab: BrowserTab) -> Text? {
  tab.click("Copy the message")
  tab.copied()
}

test "the message ends with the link for as long as there is one" {
  play(() => {
    Team { ann, .. } = set_up_team()
    acme = offer(ann, "Acme", [9])
    tab = ann.open_tab("/offers/{acme}")
    expect message(tab) == without_link

    tab.click("Make a link")
    first = address(code_of(ann, acme))
    expect message(tab) == "{opening}\n\nChoose one here: {first}"
    tab.click("Copy the link")
    expect tab.copied() == first

    office = signed_in("admin").open_tab("/offers/{acme}")
    office.click("Replace")
    office.click("Replace it")
    second = address(code_of(ann, acme))
    expect second != first and becomes_true(5s, () => tab.is_visible(second))

    tab.click("Turn off")
    tab.click("Keep it")
    expect message(tab) == "{opening}\n\nChoose one here: {second}"
    tab.click("Turn off")
    tab.click("Turn it off")
    expect message(tab) == without_link and tab.is_visible("Make a link")
  })
}

test "nothing that's sent to the lawyer or a rival has the link in it" {
  play(() => {
    Team { lee, ann, bo } = set_up_team()
    (acme, birch) = (offer(ann, "Acme", [9, 10]), offer(bo, "Birch", [10, 11]))
    code = link_for(ann, acme)
    tab = each(lee, bo).open_tab("/")
    paths: List<Text> = ["/offers", "/offers/{birch}", "/offers/{acme}/hours", "/offers/{acme}"]
    for path in paths { tab.visit(path) }
    expect not tab.received_text().contains(code) and not tab.screen().contains("customer's link")
  })
}

test "an offer that has ended shows its link until that's turned off, and then offers no other" {
  play(() => {
    Team { ann, .. } = set_up_team()
    acme = offer(ann, "Acme", [9])
    code = link_for(ann, acme)
    choose(ann, acme, 9)
    tab = ann.open_tab("/offers/{acme}")
    expect tab.is_visible(address(code)) and tab.is_visible("Replace")
    tab.click("Turn off")
    tab.click("Turn it off")
    expect not tab.is_visible("The customer's link") and not tab.is_visible("Make a link")
  })
}
