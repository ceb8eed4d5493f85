// A week to pick an offer's hours from, which says at each click whether the offer would do.
import icons { Icon }
import time { Date }
import ../../share/board { max_offer_hours }
import ../../share/calendar { Calendar }
import ../../share/hour { Hour }
import ./offer_list { in_words }
import ./proposal { Picks, Proposal }
import ./standing { Meter, Standing }
import ./tiles { EmptyTile, Tile }
import ./times { hour_text, local_day, their_time }
import ./week { opening_day }
import ./week_grid { WeekGrid }

// `zone` is the customer's, and `children` is the form that saves the picks.
pub view HourPicker(
  calendar: Calendar,
  proposed: Proposal,
  edit picks: Picks,
  zone: Text?,
  children: view(),
) {
  var day: Date = proposed.hours.first().map(hour => local_day(hour)) else opening_day(calendar)

  <div class="with-aside picker">
    <div>
      <WeekGrid calendar={calendar} day={@day} on.move={@day = value}>
        view cell(hour) {
          if calendar.is_free(hour) {
            <PickTile calendar={calendar} proposed={proposed} hour={hour} picks={edit @picks}/>
          } else if calendar.posted.has(hour) {
            <Tile calendar={calendar} hour={hour} disabled/>
          } else {
            <EmptyTile is_past={hour <= calendar.now}/>
          }
        }
      </WeekGrid>
    </div>
    <aside class="card stack">
      <h2>"Hours to offer"</h2>
      if not proposed.hours.is_empty() {
        <div class="row picked" tabindex="-1">
          for hour in proposed.hours key hour {
            <button
              class="small"
              aria-label="Remove {hour_text(hour)}"
              on.click={@picks.leave_out(hour, proposed)}
            >
              {hour_text(hour)}
              if zone is some(name) { <span class="muted">" {their_time(hour, name)}"</span> }
              <Icon name={icons.x}/>
            </button>
          }
        </div>
      }
      for hour in @picks.added.keys() if not calendar.is_free(hour) key hour {
        <p class="warning">"{hour_text(hour)} is no longer free, so it's been left out."</p>
      }
      <div class="summary">
        if proposed.can_be_saved() {
          <span class="badge success">"Can be saved"</span>
        } else {
          <span class="badge">"Can't be saved"</span>
        }
        <Verdict calendar={calendar} proposed={proposed}/>
      </div>
      children()
    </aside>
  </div>
}

view PickTile(calendar: Calendar, proposed: Proposal, hour: Hour, edit picks: Picks) {
  live is_picked = proposed.hours.has(hour)
  live hurt = proposed.with_hour(hour).hurt_rivals()
  live is_spoken_for = @hurt.any(rival => calendar.board.holds(rival, hour))

  <Tile
    calendar={calendar}
    hour={hour}
    caption={
      if @is_spoken_for { some("Spoken for") } else if @is_picked { some("Picked") } else { none }
    }
    aria-pressed={@is_picked}
    data-spoken-for={if @is_spoken_for { "" }}
    on.click={
      if @is_picked { @picks.leave_out(hour, proposed) } else { @picks.choose(hour, proposed) }
    }
  />
}

view Verdict(calendar: Calendar, proposed: Proposal) {
  live standing = Standing(proposed.after, proposed.id, proposed.now)
  live hurt = calendar.offers_with(proposed.hurt_rivals())

  if not proposed.hours.is_empty() { <Meter standing={@standing}/> }
  <div role="status" class="verdict">
    if calendar.free_hours().is_empty() {
      <p class="alert warning">"The lawyer has no free hours. Ask for more to be posted."</p>
    } else if proposed.hours.is_empty() {
      <p class="muted">"Pick a few in the calendar. They may be in other offers too."</p>
    } else if not @hurt.is_empty() {
      <p class="alert danger">
        "That would leave {in_words(@hurt)} with too few hours. Leave out what's spoken for."
      </p>
    } else if proposed.hours.size > max_offer_hours {
      <p class="alert warning">"An offer can have up to {max_offer_hours} hours."</p>
    } else if proposed.spare() < 0 {
      <p class="alert warning">
        "Add {@standing.missing_hours()}. An offer needs more hours than it has rivals."
      </p>
    } else {
      <p class="alert success">"This customer will have an hour, whatever the others choose."</p>
    }
  </div>
}
