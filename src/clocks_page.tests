// How an hour reads on a night when the clocks go back.
import test_tabs { BrowserTab, css }
import time
import server/scenarios
import ../share/customer { Customer }
import ../share/hour { Hour, hour_at }
import ./hours
import ./main { play }
import ./offers
import ./outcomes
import ./overview
import ./team { Team, cancel, customers_tab, link_for, set_up_team, tab_in_zone, tuesday }

with scenarios, test_tabs

fn hours_from(first: Str, count: Size) -> List<Hour> {
  start = time.parse(first) else panic("that isn't a time")
  List.filled_by(count, step => hour_at(start + 1h * step))
}

// Lee posts the hours, and Ann offers them to Acme. Returns the offer's id.
fn post_and_offer(team: Team, hours: List<Hour>, zone: Text?) -> Text {
  _ = team.lee.send(Server.hours.post(hours))
  team.ann.send(Server.offers.make(hours, Customer { name: "Acme", zone }))
}

fn times_in_message(tab: BrowserTab) -> List<Text> {
  tab.click("Copy the message")
  message = tab.copied() else panic("nothing was copied")
  message.lines().filter_map(line => line.strip_prefix("• ").map(rest => Text(rest)))
}

test "a customer can tell apart the two hours that their clocks call 11:00 PM" {
  play(() => {
    (team, hours) = (set_up_team(), hours_from("2027-10-28T19:00:00Z", 3))
    acme = post_and_offer(team, hours, "Africa/Cairo")
    (code, anns) = (link_for(team.ann, acme), team.ann.open_tab("/offers/{acme}"))
    times: List<Text> = ["10:00 PM", "11:00 PM (UTC+3)", "11:00 PM (UTC+2)"]
    expect times_in_message(anns) == times.map(it => "Thursday, October 28, 2027 at {it}")
    expect anns.texts(css(".choices div > span")) == [
      "Thu, Oct 28, 7:00 PM (Thu 10:00 PM for them)",
      "Thu, Oct 28, 8:00 PM (Thu 11:00 PM (UTC+3) for them)",
      "Thu, Oct 28, 9:00 PM (Thu 11:00 PM (UTC+2) for them)",
    ]

    (customers, last) = (customers_tab(code), "Thursday, October 28, 2027 at 11:00 PM (UTC+2)")
    expect customers.texts(css("time")) == times
    customers.click(last)
    expect customers.texts(css("dialog h2")) == ["Book {last}?"]
    customers.click("Book it")
    expect customers.texts(css(".card h2")) == [last]
    expect team.lee.send(Server.overview.calendar()).calls.map(call => call.hour) == [hours[2]]
  })
}

test "a negotiator can tell apart the two hours that her clocks call 1:00 AM" {
  play(() => {
    team = set_up_team()
    acme = post_and_offer(team, hours_from("2027-11-07T05:00:00Z", 3), none)
    anns = tab_in_zone("Ann", "America/New_York")
    anns.visit("/offers/{acme}")
    times: List<Text> = ["1:00 AM (UTC-4)", "1:00 AM (UTC-5)", "2:00 AM"]
    expect anns.texts(css(".choices strong")) == times.map(it => "Sun, Nov 7, {it}")
    expect times_in_message(anns) == times.map(it => "Sunday, November 7, 2027 at {it}")

    anns.click("Confirm Sun, Nov 7, 1:00 AM (UTC-5)")
    anns.click("Book it")
    anns.click("Calls")
    expect anns.texts(css(".agenda strong")) == ["1:00 AM (UTC-5)"]
    expect team.lee.open_tab("/calls").texts(css(".agenda strong")) == ["6:00 AM"]
  })
}

// Each screen fits, and has this time, never without its offset, but for a heading of the week's
// rows.
fn expect_offset(tab: BrowserTab, paths: [Text], clock: Str, offset: Str) {
  for path in paths {
    tab.visit(path)
    headings = tab.texts(css(".week tbody th")).count(heading => heading.contains(clock))
    shown = tab.screen()
    rest = shown.replace("{clock} ({offset})", "")
    expect rest != shown and rest.split_text(clock).list().size - 1 == headings
    expect not tab.overflows_horizontally(css("html"))
  }
}

test "each screen gives the offset of a repeated time, even if it's the only one offered" {
  set_time_limit(3m)
  play(() => {
    (zone, begins, clock, offset) = each(
      ("America/New_York", "2027-11-07T05:00:00Z", "1:00 AM", "UTC-4"),
      ("Europe/London", "2027-10-31T01:00:00Z", "1:00 AM", "UTC+0"),
      ("America/St_Johns", "2027-11-07T05:00:00Z", "1:30 AM", "UTC-3:30"),
      ("Australia/Lord_Howe", "2027-04-03T15:00:00Z", "1:30 AM", "UTC+10:30"),
    )

    (team, hours) = (set_up_team(), hours_from(begins, 1))
    _ = team.lee.send(Server.hours.clear(tuesday([9, 10, 11, 12, 13, 14])))
    acme = post_and_offer(team, hours, zone)
    (code, tab) = (link_for(team.ann, acme), tab_in_zone("Ann", zone))
    tab.resize(360, 800)
    open: List<Text> = ["/", "/offers/{acme}", "/offers/{acme}/hours", "/choose#{code}"]
    booked: List<Text> = ["/calls", "/offers", "/offers/{acme}", "/choose#{code}"]
    canceled: List<Text> = ["/offers", "/offers/{acme}"]
    expect_offset(tab, open, clock, offset)
    team.ann.send(Server.outcomes.confirm(acme, hours[0]))
    expect_offset(tab, booked, clock, offset)
    cancel(team.ann, acme)
    expect_offset(tab, canceled, clock, offset)
  })
}
