// Refuses a change that would break the guarantee, and says why. The sums are in share/board.stet.
import calls
import server/backend { Tx, User }
import ../share/board { Board, max_offer_hours }
import ../share/calendar { advice_if_disabled, phrases_for }
import ../share/hour { Hour }
import ./access
import ./account
import ./overview
import ./state { State }

pub fn check_free(db: State, hour: Hour, now: Moment) {
  claim succeeds == (hour > now and db.hours.has(hour) and not db.is_booked(hour))

  if hour <= now {
    fail calls.invalid("An hour that you chose has already begun.")
  }

  if not db.hours.has(hour) {
    fail calls.invalid("The lawyer isn't available at an hour that you chose.")
  }

  if db.booking_at(hour) is some((_, offer)) {
    fail calls.invalid("{account.name_of(db, offer.negotiator_id)} booked that hour first.")
  }
}

// Puts an offer on the board with just these hours, unless that would hurt it or another.
pub fn set_hours(edit db: State, user: User, id: Str, hours: [Hour], now: Moment) {
  proposed = db.board.with_offer(id, hours)
  count = proposed.free_hours(id, now).size
  if count == 0 { fail calls.invalid("Choose at least one hour.") }
  if count > max_offer_hours {
    fail calls.invalid("An offer can have up to {max_offer_hours} hours.")
  }

  if proposed.hurts(id, db.board, now) { fail calls.invalid(shortfall(proposed, id, now)) }

  hurt = proposed.hurt_offers(db.board, now)
  if not hurt.is_empty() {
    fail calls.invalid(
      "That would leave {offers_in_words(db, user, hurt)} with too few hours. Choose other times."
    )
  }

  db.board = proposed
}

// Takes an hour out of every offer, unless one of them needs it.
pub fn release_hour(edit db: State, tx: Tx, user: User, hour: Hour) {
  needing = db.board.offers_needing(hour, tx.now)
  if not needing.is_empty() {
    summaries = needing.map(id => overview.summary(db, user, id))
    left_behind = db.left_behind_by(account.disabled_ids(tx.members), tx.now)
    advice = advice_if_disabled(summaries, left_behind, access.is_admin(user))
      else "Ask for another to be added first."
    fail calls.invalid(
      "That would leave {offers_in_words(db, user, needing)} with too few hours. {advice}"
    )
  }

  db.board = db.board.without_hour(hour)
}

fn shortfall(board: Board, id: Str, now: Moment) -> Text {
  free = board.free_hours(id, now).size.with_noun("free hour", "free hours")
  rivals = board.rivals(id, now).size.with_noun("rival", "rivals")
  missing = (-board.spare(id, now)).with_noun("more hour", "more hours")
  "This offer would have {free} and {rivals}, so it needs {missing}."
}

fn offers_in_words(db: State, user: User, ids: [Text]) -> Text {
  Set.of(phrases_for(ids.map(id => overview.summary(db, user, id)))).into_list().join(" and ")
}
