// The lawyer posts the hours that are available for calls.
import calls
import server/backend { Now, Staff }
import ../share/hour { Hour }
import ./state { Posting, State }

const furthest_ahead = 24h * 366

// Returns how many of the hours are new. Any that were posted already stay as they are.
export mutation post(staff: Staff, edit db: State, now: Now, hours: List<Hour>) -> Int {
  if hours.is_empty() {
    fail calls.invalid("Choose at least one hour that's still to come.")
  }

  posted_before = db.hours.size()
  for hour in hours {
    if hour <= now {
      fail calls.invalid("An hour that has already begun can't be posted.")
    }

    if hour > now + furthest_ahead {
      fail calls.invalid("Hours can be posted up to a year ahead.")
    }

    if not db.hours.has(hour) { db.hours.insert(hour, Posting { posted_by: staff.id }) }
  }

  db.hours.size() - posted_before
}
