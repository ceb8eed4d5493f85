// What the scenes share. Each begins on Monday, March 1, 2027, just after 09:00 UTC.
import tasks
import test_tabs { BrowserTab, open_blank_tab }
import time
import server/scenarios { Call, TestClient, anonymous }
import ../share/customer { Customer, CustomerName }
import ../share/hour { Hour }
import ./people { id_of, invited }
import ./account { sign_in_by_form }
import ./by_link
import ./hours
import ./links
import ./offers
import ./overview
import ./outcomes

pub fn march(day: Int, hour: Int) -> Hour {
  (time.Date.of(2027, 3, day) else panic("March has no such day")).start_of_day() + 1h * hour
}

pub fn tuesday(hours: [Int]) -> List<Hour> { hours.map(hour => march(2, hour)) }

pub data Team { lee: TestClient, ann: TestClient, bo: TestClient }

// Lee is the lawyer, and has posted Tuesday from 9:00 until 15:00. Ann and Bo are negotiators.
pub fn set_up_team() -> Team {
  (lee, _) = invited("Lee", :lawyer)
  _ = lee.send(Server.hours.post(tuesday([9, 10, 11, 12, 13, 14])))
  Team { lee, ann: invited("Ann").0, bo: invited("Bo").0 }
}

// Signs someone in on a device that's in this time zone.
pub fn tab_in_zone(name: Str, zone: Str) -> BrowserTab {
  tab = open_blank_tab()
  tab.set_time_zone(zone)
  tab.visit("/")
  sign_in_by_form(tab, name.lower_ascii(), "a-password")
  tab
}

// Opens a link in a browser where nobody is signed in.
pub fn customers_tab(code: Str, zone: Str = "UTC") -> BrowserTab {
  tab = open_blank_tab(browser: "customer")
  tab.set_time_zone(zone)
  tab.visit("/choose#{code}")
  tab
}

// ## Requests
// An hour that's given as a number is one of Tuesday's.

pub fn take_back(staff: TestClient, hour: Int) {
  staff.send(Server.hours.take_back(march(2, hour)))
}

// Returns the offer's id.
pub fn offer(negotiator: TestClient, name: CustomerName, hours: [Int]) -> Text {
  negotiator.send(Server.offers.make(tuesday(hours), Customer { name }))
}

pub fn change_hours(negotiator: TestClient, offer_id: Str, added: [Int], dropped: [Int]) {
  negotiator.send(Server.offers.change_hours(offer_id, tuesday(added), tuesday(dropped)))
}

pub fn choose(negotiator: TestClient, offer_id: Str, hour: Int) {
  negotiator.send(Server.outcomes.confirm(offer_id, march(2, hour)))
}

pub fn withdraw(negotiator: TestClient, offer_id: Str) {
  negotiator.send(Server.outcomes.withdraw(offer_id))
}

pub fn cancel(canceler: TestClient, offer_id: Str) {
  canceler.send(Server.outcomes.cancel(offer_id))
}

// Makes the offer's link, and returns its code.
pub fn link_for(negotiator: TestClient, offer_id: Str) -> Text {
  negotiator.send(Server.links.make(offer_id))
  code_of(negotiator, offer_id) else panic("it has no link")
}

pub fn code_of(viewer: TestClient, offer_id: Str) -> Text? {
  viewer.send(Server.overview.offer(offer_id)).link_code
}

pub fn choose_by_link(code: Str, hour: Int) {
  anonymous().send(Server.by_link.book(code, march(2, hour)))
}

pub fn ask_by_link(code: Str) { anonymous().send(Server.by_link.ask_for_other_times(code)) }

pub fn set_disabled(staff: TestClient, name: Str, is_disabled: Bool) {
  staff.send(Server.people.set_disabled(id_of(staff, name), is_disabled))
}

// Sends both calls at once, in each order that the simulation finds, and returns their statuses.
pub fn race(first: Call, second: Call) -> List<Int> {
  racing = [first, second]
  simulate(only: [], () => tasks.map_index(2, i => racing[i].send().status()))
}

// ## What the calendar shows

// Each open offer's free hours, as hours of the day, with the oldest offer first.
pub fn open_offers(viewer: TestClient) -> List<List<Int>> {
  calendar = viewer.send(Server.overview.calendar())
  calendar.offers.map(summary => {
    calendar.board.free_hours(summary.id, calendar.now).map(of_the_day)
  })
}

// Each call's hour of the day, and its offer's id.
pub fn booked_calls(viewer: TestClient) -> List<(Int, Text)> {
  viewer.send(Server.overview.calendar()).calls
    .map(call => (of_the_day(call.hour), copy call.offer.id))
}

fn of_the_day(hour: Hour) -> Int { time.time_of_day(hour).hour }
