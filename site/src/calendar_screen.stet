// The first screen, which has the lawyer's hours.
import locale
import ../../src/overview
import ./layout { Layout }

view CalendarScreen() at "/" in Layout {
  live calendar = await Server.overview.calendar()

  <header>
    <h1>"Calendar"</h1>
    <button on.click={Server.sign_out("/")}>"Sign out"</button>
  </header>
  <ul class="list">
    for hour in @calendar.posted.keys() key hour { <li>{locale.date_time(hour)}</li> }
  </ul>
}
