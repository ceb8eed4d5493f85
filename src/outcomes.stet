// How an offer ends. Its status only moves forward, so these don't need to know what the page had
// shown: a call from a screen that's out of date finds the wrong status, and is refused.
import calls
import server/backend { Tx, User }
import ../share/board { max_offer_hours }
import ../share/hour { Hour }
import ./access
import ./guarantee
import ./notices
import ./roles { Role }
import ./state { Offer, State }

// Books the hour that the customer chose.
export mutation confirm(user: User, edit db: State, edit tx: Tx, id: Text, hour: Hour) {
  // The first to confirm an hour that their offer still has gets it, and anyone later is refused.
  spec is_theirs = (old db).offers.row(id)?.negotiator_id == user.id
  claim if (old db).is_valid() and is_theirs {
    succeeds == ((old db).board.holds(id, hour) and hour > (old tx).now)
  }

  claim if succeeds { db.has_call(id, hour) }
  claim if (old db).is_booked(hour) { fails }

  offer = access.open_offer_to_change(db, user, id)
  guarantee.check_free(db, hour, tx.now)
  if not db.board.holds(id, hour) { fail calls.invalid("That hour isn't part of this offer.") }
  book(edit db, edit tx, id, offer, hour, by: tx.user_id)
}

// `by` is whoever confirmed it, or none if the customer did by their link.
pub fn book(edit db: State, edit tx: Tx, id: Str, offer: Offer, hour: Hour, by: Text?) {
  proved require db.board.holds(id, hour) and hour > tx.now
  claim if succeeds { db.has_call(id, hour) }
  claim if succeeds { db.offers.row(id) is some(row) and row.decided_by == by }
  claim every other: Text {
    other == id or identical(db.offers.row(other), (old db).offers.row(other))
  }

  claim every other: Text, held: Hour {
    if other != id and held != hour {
      db.board.holds(other, held) == (old db).board.holds(other, held)
    }
  }

  claim every other: Text {
    if succeeds and other != id {
      db.lost_to_call(other, id) == (old db).board.holds(other, hour)
    }
  }

  taken_from = db.board.rivals(id, tx.now).filter(rival => db.board.holds(rival, hour)).sorted()

  // Only a rival that the clock has left short can be down to this one hour.
  stranded = taken_from.filter(rival => db.board.free_hours(rival, tx.now) == [hour])

  // There's no need to ask whether the other offers can spare it.
  proof board.booking_hurts_nobody(db.board, id, hour, tx.now)
  db.board = db.board.after_booking(id, hour)
  db.offers.put(id, Offer { ..offer.ended(:booked(hour), by), taken_from })
  notices.tell(edit tx, db, id, :booked, except: by)
  for rival in stranded { notices.tell(edit tx, db, rival, :ran_out, except: by) }

  // This is why the other offers may lose the hour.
  prove db.has_call(id, hour) and db.is_booked(hour)
}

export mutation withdraw(user: User, edit db: State, edit tx: Tx, id: Text) {
  claim if (old db).offers.row(id) is some(row) and row.negotiator_id == user.id {
    succeeds == (row.status == :open)
  }

  claim if succeeds { db.offers.row(id)?.status == :withdrawn }

  offer = access.open_offer_to_change(db, user, id)
  proof board.withdrawing_hurts_nobody(db.board, id, tx.now)
  db.board = db.board.without_offer(id)
  db.offers.put(id, offer.ended(:withdrawn, by: tx.user_id))
  notices.tell(edit tx, db, id, :withdrawn, except: tx.user_id)
}

// The call's hour is free again, and goes back to the offers that lost it, as far as the guarantee
// allows.
export mutation cancel(user: User, edit db: State, edit tx: Tx, id: Text) {
  claim if (old db).offers.row(id) is some(row)
      and (row.negotiator_id == user.id
        or user.role == Role.lawyer.rank()
        or user.role == Role.admin.rank()) {
    succeeds == (row.status is :booked(begins) and begins > (old tx).now)
  }

  claim if succeeds { db.offers.row(id)?.status is some(:canceled(_)) }

  // No other offer is edited, so none reopens or loses its mark.
  claim every other: Text {
    other == id or identical(db.offers.row(other), (old db).offers.row(other))
  }

  // No offer loses an hour, and one only gains the hour that it lost to this call, if it has room.
  claim every other: Text, hour: Hour {
    if db.board.holds(other, hour) != (old db).board.holds(other, hour) {
      db.board.holds(other, hour) and is_owed(old db, other, hour, id, (old tx).now)
    }
  }

  // Each of those gets it, unless that would leave it short, or another that has got it.
  claim every other: Text, hour: Hour {
    if succeeds and is_owed(old db, other, hour, id, (old tx).now) {
      db.board.holds(other, hour) or db.board.cannot_give(other, hour, (old tx).now)
    }
  }

  offer = access.offer(db, user, id, :cancel)
  :booked(hour) = offer.status else fail calls.invalid(offer.status.explanation())
  if hour <= tx.now { fail calls.invalid("That call has already begun.") }

  // A screen that was out of date may have dropped the hour since it was booked.
  losers = offer.taken_from.filter(loser => db.offered_and_not_dropped(loser, hour))
  db.board = db.board.after_canceling(losers, hour, tx.now)
  db.offers.put(id, Offer { ..offer, status: :canceled(hour), decided_by: tx.user_id })
  notices.tell(edit tx, db, id, :canceled, except: tx.user_id)
  for loser in losers {
    if db.board.holds(loser, hour) {
      notices.tell(edit tx, db, loser, :given_back, except: tx.user_id)
    }
  }
}

// Whether this offer lost the hour to this call, hasn't dropped it, is open and has room for it.
spec fn is_owed(db: State, id: Text, hour: Hour, call_id: Text, now: Moment) -> Bool {
  db.has_call(call_id, hour)
    and db.lost_to_call(id, call_id)
    and db.offers.row(id) is some(row)
    and row.offered.has(hour)
    and db.board.offers.has(id)
    and db.board.free_hours(id, now).size < max_offer_hours
}
