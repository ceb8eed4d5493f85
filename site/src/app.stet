// The page. Each screen is a view with an address, and is only served if its file is imported here.
import calls { CallError }
import locale
import site
import ./layout { Layout }
import ./account_screen
import ./calendar_screen
import ./calls_screen
import ./customer_screen
import ./history_screen
import ./offer_screen
import ./people_screen
import ./picking_screens
import ./reset_screens
import ./sign_in { SignInForm }
import ./times
import ./week_grid

// Only the week's row headings may name an hour without telling apart a time that happens twice.
claim never uses locale.moment_time except [times.clock_time, week_grid.WeekGrid]

const config = site.Config {}

// This takes a screen's place if there's no such address, or if a query that the screen awaits is
// refused.
view ErrorPage(error: CallError) at else in Layout {
  <main class="flow narrow">
    // If a session has just ended, the layout is already offering a sign-in.
    if error.kind is :signed_out and not Server.session_ended {
      <SignInForm/>
    } else {
      <h1>{error.message}</h1>
      <a href="/">"Go to the calendar"</a>
    }
  </main>
}
