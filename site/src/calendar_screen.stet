// The first screen, which has the lawyer's week.
import icons { Icon }
import time { Date }
import ../../share/hour { Hour }
import ../../src/account
import ../../src/hours
import ../../src/overview
import ./hour_dialog { HourDialog }
import ./layout { Shell }
import ./open_offers { OpenOffers }
import ./pattern_dialog { PatternDialog, Purpose }
import ./tiles { EmptyTile, PostTile, Tile }
import ./week { opening_day }
import ./week_grid { WeekGrid }

view CalendarScreen(edit day: Date? = none) at "/" in Shell {
  live me = await Server.account.me()
  live calendar = await Server.overview.calendar()
  live left_behind = await Server.overview.left_behind()

  // This is a var so that the week stays put when someone else books its last free hour.
  var first_day = opening_day(@calendar)
  var opened: Hour? = none
  var pattern_purpose: Purpose? = none
  var pointed_offer: Text? = none

  <title>"Calendar"</title>
  <main class="flow">
    <header>
      <hgroup>
        <h1>"Calendar"</h1>
        <p>
          "{@calendar.free_hours().size.with_noun("free hour", "free hours")} for contract calls"
        </p>
      </hgroup>
      if @me.is_staff {
        <button class="ghost" on.click={@pattern_purpose = :clear}>"Take hours back"</button>
        <button class.primary={not @me.may_make_offers} on.click={@pattern_purpose = :post}>
          <Icon name={icons.calendar_plus}/>"Post hours"
        </button>
      }
      if @me.may_make_offers {
        <a class="button primary" href="/new-offer"><Icon name={icons.plus}/>"New offer"</a>
      }
    </header>
    <div class="with-aside">
      <div>
        <WeekGrid calendar={@calendar} day={@day else @first_day} on.move={@day = value}>
          view cell(hour) {
            if @calendar.posted.has(hour) {
              <Tile
                calendar={@calendar}
                hour={hour}
                data-lit={if @pointed_offer is some(id) and @calendar.board.holds(id, hour) { "" }}
                on.click={@opened = hour}
              />
            } else if @me.is_staff and hour > @calendar.now {
              <PostTile hour={hour} on.click={_ = await Server.hours.post([hour])}/>
            } else {
              <EmptyTile is_past={hour <= @calendar.now}/>
            }
          }
        </WeekGrid>
      </div>
      <OpenOffers
        calendar={@calendar}
        left_behind={@left_behind}
        title={if @me.is_staff { "Open offers" } else { "Your open offers" }}
        on.point={@pointed_offer = value}
      />
    </div>
    if @opened is some(hour) {
      <HourDialog
        calendar={@calendar}
        left_behind={@left_behind}
        hour={hour}
        me={@me}
        on.close={@opened = none}
      />
    }
    if @pattern_purpose is some(purpose) {
      <PatternDialog purpose={purpose} now={@calendar.now} on.close={@pattern_purpose = none}/>
    }
  </main>
}
