// How one hour looks in a week's grid.
import avatar { Avatar }
import icons { Icon }
import ../../share/calendar { Calendar }
import ../../share/hour { Hour }
import ./times { hour_text }

// An hour that has been posted. A `caption` takes the place of the usual one.
pub view Tile(calendar: Calendar, hour: Hour, caption: Str? = none, ...button) {
  live call = calendar.call_at(hour)
  live offers = calendar.offers_at(hour)
  live words: Text = caption else usual_caption(calendar, hour)

  <button
    type="button"
    class="plain tile"
    class.booked={@call is not none}
    class.offered={not @offers.is_empty()}
    class.past={hour <= calendar.now}
    aria-label="{hour_text(hour)}: {@words}"
    ...
  >
    <strong>{@words}</strong>
    if @call is some(booked) {
      <small>{booked.negotiator}</small>
    } else {
      <span class="faces">
        for offer in @offers { <Avatar name={offer.negotiator}/> }
      </span>
    }
  </button>
}

fn usual_caption(calendar: Calendar, hour: Hour) -> Text {
  if calendar.call_at(hour) is some(call) { return call.customer?.name else "Booked" }
  if hour <= calendar.now { return "Passed" }
  count = calendar.offers_at(hour).size
  if count == 0 { "Free" } else { count.with_noun("offer", "offers") }
}

pub view EmptyTile(is_past: Bool) { <div class="tile unposted" class.past={is_past}></div> }

// An hour that the lawyer could post.
pub view PostTile(hour: Hour, ...button) {
  <button type="button" class="plain tile unposted" aria-label="Post {hour_text(hour)}" ...>
    <Icon name={icons.plus}/>
  </button>
}
