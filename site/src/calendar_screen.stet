// The first screen, which has the lawyer's hours.
import locale
import ../../src/hours
import ./layout { Layout }

view CalendarScreen() at "/" in Layout {
  live upcoming = await Server.hours.upcoming()

  <header>
    <h1>"Calendar"</h1>
    <button on.click={Server.sign_out("/")}>"Sign out"</button>
  </header>
  <ul class="list">
    for hour in @upcoming key hour { <li>{locale.date_time(hour)}</li> }
  </ul>
}
