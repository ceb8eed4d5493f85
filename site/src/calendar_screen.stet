// The first screen, which has the lawyer's week.
import time { Date }
import ../../src/account
import ../../src/hours
import ../../src/overview
import ./layout { Shell }
import ./tiles { EmptyTile, PostTile, Tile }
import ./week { opening_day }
import ./week_grid { WeekGrid }

view CalendarScreen(edit day: Date? = none) at "/" in Shell {
  live me = await Server.account.me()
  live calendar = await Server.overview.calendar()

  // This is a var so that the week stays put when someone else books its last free hour.
  var first_day = opening_day(@calendar)

  <title>"Calendar"</title>
  <main class="flow">
    <header>
      <hgroup>
        <h1>"Calendar"</h1>
        <p>
          "{@calendar.free_hours().size.with_noun("free hour", "free hours")} for contract calls"
        </p>
      </hgroup>
    </header>
    <div class="with-aside">
      <div>
        <WeekGrid calendar={@calendar} day={@day else @first_day} on.move={@day = value}>
          view cell(hour) {
            if @calendar.posted.has(hour) {
              <Tile calendar={@calendar} hour={hour}/>
            } else if @me.is_staff and hour > @calendar.now {
              <PostTile hour={hour} on.click={_ = await Server.hours.post([hour])}/>
            } else {
              <EmptyTile is_past={hour <= @calendar.now}/>
            }
          }
        </WeekGrid>
      </div>
    </div>
  </main>
}
