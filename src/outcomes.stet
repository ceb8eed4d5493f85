// How an offer ends. Its status only moves forward, so these don't need to know what the page had
// shown: a call from a screen that's out of date finds the wrong status, and is refused.
import calls
import server/backend { Tx, User }
import ../share/board
import ../share/hour { Hour }
import ./access
import ./guarantee
import ./notices
import ./roles { Role }
import ./state { Offer, State }

// Books the hour that the customer chose.
export mutation confirm(user: User, edit db: State, edit tx: Tx, id: Text, hour: Hour) {
  // The first to confirm an hour that their offer still has gets it, and anyone later is refused.
  spec is_theirs = (old db).offers.row(id)?.negotiator_id == user.id
  claim if (old db).is_valid() and is_theirs {
    succeeds == ((old db).board.holds(id, hour) and hour > (old tx).now)
  }

  claim if succeeds { db.has_call(id, hour) }
  claim if (old db).is_booked(hour) { fails }

  offer = access.open_offer_to_change(db, user, id)
  guarantee.check_free(db, hour, tx.now)
  if not db.board.holds(id, hour) { fail calls.invalid("That hour isn't part of this offer.") }
  book(edit db, edit tx, id, offer, hour, by: tx.user_id)
}

// `by` is whoever confirmed it, or none if the customer did by their link.
pub fn book(edit db: State, edit tx: Tx, id: Str, offer: Offer, hour: Hour, by: Text?) {
  proved require db.board.holds(id, hour) and hour > tx.now
  claim if succeeds { db.has_call(id, hour) }

  taken_from = db.board.rivals(id, tx.now).filter(rival => db.board.holds(rival, hour)).sorted()

  // Only a rival that the clock has left short can be down to this one hour.
  stranded = taken_from.filter(rival => db.board.free_hours(rival, tx.now) == [hour])

  // There's no need to ask whether the other offers can spare it.
  proof board.booking_hurts_nobody(db.board, id, hour, tx.now)
  db.board = db.board.after_booking(id, hour)
  db.offers.put(id, Offer { ..offer.ended(:booked(hour), by), taken_from })
  notices.tell_all_but(by, edit tx, db, id, :booked)
  for rival in stranded { notices.tell_all_but(by, edit tx, db, rival, :ran_out) }

  // This is why the other offers may lose the hour.
  prove db.has_call(id, hour) and db.is_booked(hour)
}

export mutation withdraw(user: User, edit db: State, edit tx: Tx, id: Text) {
  claim if (old db).offers.row(id) is some(row) and row.negotiator_id == user.id {
    succeeds == (row.status == :open)
  }

  claim if succeeds { db.offers.row(id)?.status == :withdrawn }

  offer = access.open_offer_to_change(db, user, id)
  proof board.withdrawing_hurts_nobody(db.board, id, tx.now)
  db.board = db.board.without_offer(id)
  db.offers.put(id, offer.ended(:withdrawn, by: tx.user_id))
  notices.tell(edit tx, db, id, :withdrawn)
}

// The call's hour is free again, and goes back to the offers that lost it, as far as the guarantee
// allows.
export mutation cancel(user: User, edit db: State, edit tx: Tx, id: Text) {
  claim if (old db).offers.row(id) is some(row)
      and (row.negotiator_id == user.id or user.role == Role.lawyer.rank()) {
    succeeds == (row.status is :booked(begins) and begins > (old tx).now)
  }

  claim if succeeds { db.offers.row(id)?.status is some(:canceled(_)) }

  offer = access.offer(db, user, id, :cancel)
  :booked(hour) = offer.status else fail calls.invalid(offer.status.explanation())
  if hour <= tx.now { fail calls.invalid("That call has already begun.") }

  // A screen that was out of date may have dropped the hour since it was booked.
  losers = offer.taken_from.filter(loser => db.was_offered(loser, hour))
  regaining = db.board.getting_back(losers, hour, tx.now)
  db.board = db.board.with_hour(regaining, hour)
  db.offers.put(id, Offer { ..offer, status: :canceled(hour), decided_by: tx.user_id })
  notices.tell(edit tx, db, id, :canceled)
  for other in regaining { notices.tell(edit tx, db, other, :given_back) }
}
