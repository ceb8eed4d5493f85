// The query that most screens draw from.
import server/backend { Now, User }
import ../share/calendar { BookedCall, Calendar, OfferSummary }
import ../share/hour { hour_at }
import ./access
import ./account
import ./state { State }

// This reaches the start of the current week in any time zone.
const days_shown_before = 8

export query calendar(user: User, db: State, now: Now) -> Calendar {
  posted = db.hours.all().after(now - 24h * days_shown_before).keys()
  Calendar {
    now: hour_at(now),
    posted: Set.of(posted),
    calls: posted.filter_map(hour => {
      (id, _) = try db.booking_at(hour)
      some(BookedCall { hour, offer: summary(db, user, id) })
    }),
    offers: db.board.offers.keys().sorted().map(id => summary(db, user, id)),
    board: db.board,
  }
}

pub fn summary(db: State, user: User, id: Str) -> OfferSummary {
  offer = db.offers.get(id) else panic("an offer is never removed")
  OfferSummary {
    id,
    negotiator: account.name_of(db, offer.negotiator_id),
    is_mine: offer.negotiator_id == user.id,
    customer: access.customer(db, user, id),
  }
}
