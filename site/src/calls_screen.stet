// The calls that are to come, a day at a time, with what the lawyer should know about each.
import locale
import ../../share/calendar { BookedCall }
import ../../src/overview
import ./layout { Shell }
import ./offer_list { Negotiator }
import ./times { clock_time, local_day }

view CallsScreen() at "/calls" in Shell {
  live calendar = await Server.overview.calendar()
  live left_behind = await Server.overview.left_behind()

  // A call stays listed while it's under way.
  live coming =
    @calendar.calls.filter(call => call.hour >= @calendar.now and call.offer.customer is not none)

  <title>"Calls"</title>
  <main class="flow narrow">
    <h1>"Upcoming calls"</h1>
    if @coming.is_empty() {
      <p class="empty">"Once a customer's choice is confirmed, their call is listed here."</p>
    }
    for day, calls in @coming.group_by(call => local_day(call.hour)) key day {
      <div class="card stack">
        <h2>{locale.date(day, :full)}</h2>
        <ul class="list agenda">
          for call in calls {
            <CallRow call={call} is_left_behind={@left_behind.coming_calls.has(call.offer.id)}/>
          }
        </ul>
      </div>
    }
  </main>
}

view CallRow(call: BookedCall, is_left_behind: Bool) {
  customer = call.offer.customer else return

  <li>
    <strong>{clock_time(call.hour)}</strong>
    <div>
      <a href="/offers/{call.offer.id}">{customer.name}</a>
      <small>"With "<Negotiator name={call.offer.negotiator} is_disabled={is_left_behind}/></small>
      if not customer.note.is_blank() { <p class="note">{customer.note}</p> }
    </div>
  </li>
}
