// Why a confirmation or a withdrawal never has to be refused for another offer's sake.
part of board

pub proof fn booking_hurts_nobody(board: Board, id: Text, hour: Hour, now: Moment) {
  require board.holds(id, hour) and hour > now
  claim board.after_booking(id, hour).hurts_nobody(board, now)

  after = board.after_booking(id, hour)
  prove every other in after.offers.keys() {
    after.spare(other, now) >= board.spare(other, now)
  } by {
    booking_keeps_spare(board, id, hour, other, now)
  }
}

pub proof fn withdrawing_hurts_nobody(board: Board, id: Text, now: Moment) {
  claim board.without_offer(id).hurts_nobody(board, now)

  after = board.without_offer(id)
  prove every other in after.offers.keys() {
    after.spare(other, now) >= board.spare(other, now)
  } by {
    pigeonhole(after.rivals(other, now), it => it, board.rivals(other, now))
  }
}

// The harm that all this is to prevent. A customer whose offer is new, or was covered, isn't left
// with nothing to choose, and is still covered for whatever happens next.
pub proof fn a_customer_keeps_a_choice(before: Board, after: Board, id: Text, now: Moment) {
  require after.hurts_nobody(before, now) and after.offers.has(id)
  require not before.offers.has(id) or before.free_hours(id, now).size > before.rivals(id, now).size
  claim after.free_hours(id, now).size > after.rivals(id, now).size
  claim any hour: Hour { hour > now and after.holds(id, hour) }

  prove after.holds(id, after.free_hours(id, now)[0])
}

// A customer is never offered an hour without the guarantee, however short their offer was before.
pub proof fn a_new_hour_comes_covered(
  before: Board,
  after: Board,
  id: Text,
  hour: Hour,
  now: Moment,
) {
  require after.hurts_nobody(before, now)
  require hour > now and after.holds(id, hour) and not before.holds(id, hour)
  claim after.free_hours(id, now).size > after.rivals(id, now).size
}

// The rule and the code both ask `hurts`, so this says what that has to mean for an offer that the
// clock has already left short.
pub proof fn a_short_offer_gets_no_shorter(before: Board, after: Board, id: Text, now: Moment) {
  require after.hurts_nobody(before, now) and after.offers.has(id)
  require before.free_hours(id, now).size <= before.rivals(id, now).size
  claim after.rivals(id, now).size - after.free_hours(id, now).size
    <= before.rivals(id, now).size - before.free_hours(id, now).size
}

// An offer that loses the booked hour also loses the rival that booked it.
proof fn booking_keeps_spare(board: Board, id: Text, hour: Hour, other: Text, now: Moment) {
  require board.holds(id, hour) and hour > now and other != id
  claim board.after_booking(id, hour).spare(other, now) >= board.spare(other, now)

  after = board.after_booking(id, hour)
  if board.holds(other, hour) {
    pigeonhole(board.free_hours(other, now), it => it, after.free_hours(other, now) + [hour])
    pigeonhole(after.rivals(other, now) + [id], it => it, board.rivals(other, now))
  } else {
    pigeonhole(board.free_hours(other, now), it => it, after.free_hours(other, now))
    pigeonhole(after.rivals(other, now), it => it, board.rivals(other, now))
  }
}
