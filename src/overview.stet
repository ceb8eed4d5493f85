// The queries that the screens draw from.
import calls
import server/backend { Now, User }
import server/store
import ../share/calendar { BookedCall, Calendar, OfferSummary }
import ../share/customer { Customer }
import ../share/hour { Hour, hour_at }
import ../share/left_behind { LeftBehind }
import ../share/status { Status }
import ./access
import ./account
import ./state { Offer, OfferIndexes, State, database }

// This reaches the start of the current week in any time zone.
const days_shown_before = 8

export query calendar(user: User, db: State, now: Now) -> Calendar {
  posted = db.hours.all().after(now - 24h * days_shown_before).keys()
  bookings = bookings_among(db.offers, posted)
  Calendar {
    now: hour_at(now),
    posted: Set.of(posted),
    calls: bookings.map(((hour, id)) => BookedCall { hour, offer: summary(db, user, id) }),
    offers: db.board.offers.keys().sorted().map(id => summary(db, user, id)),
    board: db.board,
  }
}

// Each booked hour, with its offer's id. This isn't given the whole State, so privacy.stet can tell
// that no customer affects it.
fn bookings_among(
  offers: store.Table<Text, Offer, store.InMemory, OfferIndexes>,
  hours: [Hour],
) -> List<(Hour, Text)> {
  hours.filter_map(hour => {
    (id, _) = try offers.find(it => it.booked_hour, hour)
    some((hour, id))
  })
}

pub fn summary(db: State, user: User, id: Str) -> OfferSummary {
  saved = db.offer_with(id)
  OfferSummary {
    id,
    negotiator_id: saved.negotiator_id,
    negotiator: account.name_of(db, saved.negotiator_id),
    is_mine: saved.negotiator_id == user.id,
    customer: access.customer(db, user, id),
    wants_other_times: saved.wants_other_times and access.may(user, :read, saved),
  }
}

// Only staff are told of this. It isn't part of the calendar, since a query that takes the State
// can't read the accounts.
export query left_behind(user: User, now: Now) -> LeftBehind {
  claim never uses access.customer

  if not access.is_staff(user) { return LeftBehind {} }
  database.state().left_behind_by(account.disabled_ids(database.members()), now)
}

pub data OfferDetail {
  id: Text,
  negotiator: Text,
  customer: Customer,
  made_at: Moment,
  offered: List<Hour>,
  status: Status,
  decided_by: Text?,  // None if it's open, or its customer booked it.
  wants_other_times: Bool,
  link_code: Text?,  // Only for those who may change the offer.
  may_change: Bool,
  may_cancel: Bool,
}

export query offer(user: User, db: State, id: Text) -> OfferDetail {
  saved = access.offer(db, user, id, :read)
  OfferDetail {
    id,
    negotiator: account.name_of(db, saved.negotiator_id),
    customer: access.customer(db, user, id) else fail calls.not_found(),
    made_at: saved.made_at,
    offered: saved.offered.keys().sorted(),
    status: saved.status,
    decided_by: saved.decided_by.map(decider => account.name_of(db, decider)),
    wants_other_times: saved.wants_other_times,
    link_code: access.link_code(db, user, id),
    may_change: access.may(user, :change, saved),
    may_cancel: access.may(user, :cancel, saved),
  }
}
