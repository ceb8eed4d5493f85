// The lawyer posts the hours that are available for calls.
import calls
import server/backend { Now, Staff, Tx, User }
import ../share/hour { Hour }
import ./guarantee
import ./notices
import ./state { Posting, State }

const furthest_ahead = 24h * 366

// Returns how many of the hours are new. Any that were posted already stay as they are.
export mutation post(staff: Staff, edit db: State, now: Now, hours: List<Hour>) -> Int {
  if hours.is_empty() {
    fail calls.invalid("Choose at least one hour that's still to come.")
  }

  posted_before = db.hours.size()
  for hour in hours {
    if hour <= now {
      fail calls.invalid("An hour that has already begun can't be posted.")
    }

    if hour > now + furthest_ahead {
      fail calls.invalid("Hours can be posted up to a year ahead.")
    }

    if not db.hours.has(hour) { db.hours.insert(hour, Posting { posted_by: staff.id }) }
  }

  db.hours.size() - posted_before
}

export mutation take_back(staff: Staff, edit db: State, edit tx: Tx, hour: Hour) {
  if hour <= tx.now { fail calls.invalid("That hour has already begun.") }
  if db.booking_at(hour) is not none {
    fail calls.invalid("That hour has a call. Cancel the call first.")
  }

  losing = db.board.offers.keys().filter(id => db.board.holds(id, hour))
  guarantee.release_hour(edit db, tx, User.of_staff(staff), hour)
  db.hours.remove(hour)
  for id in losing {
    notices.tell(edit tx, db, id, :taken_back, except: tx.user_id)
  }
}

pub data Cleared { taken_back: Int = 0, kept: Int = 0 }

// Takes back many hours at once, as for a holiday. Those that a customer has been offered or has
// booked are kept, since each of them needs a look.
export mutation clear(_: Staff, edit db: State, now: Now, hours: List<Hour>) -> Cleared {
  var cleared = Cleared {}
  for hour in Set.of(hours) {
    if hour <= now or not db.hours.has(hour) { continue }
    if db.booking_at(hour) is not none or db.board.offers.any((_, held) => held.has(hour)) {
      cleared.kept += 1
    } else {
      db.hours.remove(hour)
      cleared.taken_back += 1
    }
  }

  cleared
}
