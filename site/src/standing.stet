// How well an open offer is covered, and the ways to show that.
import ../../share/board { Board }
import ../../share/hour { Hour }

const warning_time = 24h

pub data Standing {
  free: List<Hour>,
  rivals: List<Text>,
  spare: Int,
  short_from: Hour?,  // When the clock will leave it short, if nothing else changes.
  is_short_soon: Bool,
}

pub fn Standing.new(board: Board, id: Str, now: Hour) -> Standing {
  free = board.free_hours(id, now)
  short_from: Hour? = free.first_where(hour => board.spare(id, hour) < 0)
  Standing {
    free,
    rivals: board.rivals(id, now),
    spare: board.spare(id, now),
    short_from,
    is_short_soon: short_from is some(hour) and hour <= now + warning_time,
  }
}

pub fn Standing.counts(self) -> Text {
  "{@free.size.with_noun("free hour", "free hours")}, {@rivals.size.with_noun("rival", "rivals")}"
}

pub fn Standing.missing_hours(self) -> Text {
  if @spare == -1 { "another hour" } else { "{-@spare} more hours" }
}

pub view StandingBadge(standing: Standing) {
  if standing.spare < 0 {
    <span class="badge danger">"Needs {standing.missing_hours()}"</span>
  } else if standing.is_short_soon {
    <span class="badge warning">"Add an hour soon"</span>
  } else {
    <span class="badge success">"Covered"</span>
  }
}

// A block for each hour. Each rival might take one, the next is the customer's whatever happens,
// and the rest are spare. A block is hollow if the offer doesn't have that many.
pub view Meter(standing: Standing) {
  live rivals = standing.rivals.size

  <div class="meter">
    <span class="blocks" aria-hidden="true">
      for block in 0..max(standing.free.size, @rivals + 1) {
        <i
          class={
            if block >= standing.free.size {
              "missing"
            } else if block < @rivals {
              "at-risk"
            } else {
              "safe"
            }
          }
        ></i>
      }
    </span>
    <span class="counts">{standing.counts()}</span>
  </div>
}
