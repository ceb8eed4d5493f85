// The steps under "Try it" in README.md.
import test_tabs { BrowserTab, css, open_tab }
import server/scenarios { checkpoint }
import ./account { mailed_code, sign_in_by_form }
import ./mailbox { booked, mail_from }
import ./main { play }

with scenarios, test_tabs

fn make_offer(tab: BrowserTab, customer: Str, tiles: [Str]) {
  tab.click("Calendar")
  tab.click("New offer")
  tab.click("Next week")
  for tile in tiles { tab.click("Mon, Mar 8, {tile}") }
  tab.type("Customer", customer)
  tab.click("Make the offer")
}

test "a newcomer invites Ann and posts hours, and she makes two offers and confirms one" {
  play(() => {
    (admins, since) = (open_tab("/"), checkpoint())
    sign_in_by_form(admins, "admin", "a-password")
    admins.click("People")
    admins.type("Their name", "Ann")
    admins.type("Their email", "ann@example.com")
    admins.click("Invite")
    admins.click("Calendar")
    admins.click("Post hours")
    admins.click("Post them")

    anns = open_tab("/reset#{mailed_code("Ann", since)}", browser: "private")
    anns.type("Password", "a-long-password")
    anns.click("Set password")
    anns.click("Sign in with it")
    sign_in_by_form(anns, "Ann", "a-long-password")
    make_offer(anns, "Acme", ["9:00 AM: Free", "10:00 AM: Free"])
    expect anns.is_visible("What to tell the customer")
    make_offer(anns, "Birch", ["10:00 AM: 1 offer", "11:00 AM: Free"])
    expect anns.is_visible("2 free hours, 1 rival") and anns.is_visible("Covered")

    anns.click("Calendar")
    anns.click("Acme")
    anns.click("Confirm Mon, Mar 8, 10:00 AM")
    sent = mail_from(() => anns.click("Book it"))
    expect sent.map(((reader, subject, _)) => (reader, subject)) == [("admin", booked)]
    anns.click("Calls")
    expect anns.texts(css(".agenda strong, .agenda a")) == ["10:00 AM", "Acme"]

    anns.click("Calendar")
    anns.click("Birch")
    expect anns.texts(css(".choices small")) == ["Booked by Ann", "In no other offer"]
    expect anns.texts(css(".choices strong")) == ["Mon, Mar 8, 11:00 AM"]
  })
}
