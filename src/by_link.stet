// What a customer sees and does by their offer's link. Nothing here asks who is signed in, since
// it's all the customer's doing even in a colleague's browser.
import calls
import server/backend { Now, Tx }
import ../share/hour { Hour }
import ../share/status { Status }
import ./access
import ./account
import ./notices
import ./outcomes
import ./state { Offer, State }

// This has no offer's id, since those are counted, and so tell of the others.
pub data LinkedOffer {
  negotiator: Text,
  zone: Text?,
  status: Status,
  free: List<Hour>,  // Earliest first.
  has_call_begun: Bool,
  has_asked: Bool,  // For other times.
}

// Returns none if the link doesn't work.
export query offer(db: State, now: Now, code: Text) -> LinkedOffer? by anyone {
  (id, saved) = try access.offer_by_link(db, code)
  LinkedOffer {
    negotiator: account.name_of(db, saved.negotiator_id),
    zone: access.zone_by_link(db, code),
    status: saved.status,
    free: db.board.free_hours(id, now),
    has_call_begun: saved.status is :booked(hour) and hour <= now,
    has_asked: saved.wants_other_times,
  }
}

// This takes any moment, so that one that's not on the hour gets the same refusal as the rest.
export mutation book(edit db: State, edit tx: Tx, code: Text, time: Moment) by anyone {
  (id, saved) = access.open_offer_by_link(db, code)
  hour = db.board.free_hours(id, tx.now).first_where(free => free == time)
    else fail calls.invalid("That time is no longer available")
  outcomes.book(edit db, edit tx, id, saved, hour, by: none)
}

export mutation ask_for_other_times(edit db: State, edit tx: Tx, code: Text) by anyone {
  (id, saved) = access.open_offer_by_link(db, code)
  if saved.wants_other_times { return }
  db.offers.put(id, Offer { ..saved, wants_other_times: true })
  notices.tell_all_but(none, edit tx, db, id, :other_times)
}
