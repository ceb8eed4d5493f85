// Why a confirmation, a withdrawal or a canceling never has to be refused for another offer's sake.
part of board

pub proof fn booking_hurts_nobody(board: Board, id: Text, hour: Hour, now: Moment) {
  require board.holds(id, hour) and hour > now
  claim board.after_booking(id, hour).hurts_nobody(board, now)

  after = board.after_booking(id, hour)
  prove every other in after.offers.keys() {
    after.spare(other, now) >= board.spare(other, now)
  } by {
    booking_keeps_spare(board, id, hour, other, now)
  }
}

pub proof fn withdrawing_hurts_nobody(board: Board, id: Text, now: Moment) {
  claim board.without_offer(id).hurts_nobody(board, now)

  after = board.without_offer(id)
  prove every other in after.offers.keys() {
    after.spare(other, now) >= board.spare(other, now)
  } by {
    pigeonhole(after.rivals(other, now), it => it, board.rivals(other, now))
  }
}

// Whether this board is `before`, with the hour added to any number of offers.
pub spec fn Board.adds_only(self, hour: Hour, before: Board) -> Bool {
  every id: Text, held: Hour {
    @holds(id, held) == before.holds(id, held) or (held == hour and @holds(id, held))
  }
}

// Whether giving this offer the hour would leave short one that has it, whoever else got it too.
pub spec fn Board.cannot_give(self, id: Text, hour: Hour, now: Moment) -> Bool {
  every wider: Board {
    if wider.adds_only(hour, self) and wider.holds(id, hour) {
      not wider.covers_holders_of(hour, now)
    }
  }
}

// It's enough to look at the offers that have the hour, since no other gains a rival.
proof fn sharing_hurts_nobody(before: Board, after: Board, hour: Hour, now: Moment) {
  require after.adds_only(hour, before)
  require every id: Text { after.offers.has(id) == before.offers.has(id) }
  require identical(after, before) or after.covers_holders_of(hour, now)
  claim after.hurts_nobody(before, now)

  prove every id in after.offers.keys() {
    after.holds(id, hour) or after.spare(id, now) >= before.spare(id, now)
  } by {
    if not after.holds(id, hour) {
      pigeonhole(before.free_hours(id, now), it => it, after.free_hours(id, now))
      pigeonhole(after.rivals(id, now), it => it, before.rivals(id, now))
    }
  }
}

// Giving an hour to more offers never helps one that has it. So an offer that has been passed over
// needn't be tried again.
proof fn sharing_gets_no_easier(board: Board, hour: Hour, now: Moment) {
  require not board.covers_holders_of(hour, now)
  claim every wider: Board {
    if wider.adds_only(hour, board) { not wider.covers_holders_of(hour, now) }
  }

  prove every wider: Board, id: Text {
    if wider.adds_only(hour, board) and board.holds(id, hour) {
      wider.spare(id, now) <= board.spare(id, now)
    }
  } by {
    if wider.adds_only(hour, board) and board.holds(id, hour) {
      pigeonhole(wider.free_hours(id, now), it => it, board.free_hours(id, now))
      pigeonhole(board.rivals(id, now), it => it, wider.rivals(id, now))
    }
  }
}

// The harm that all this is to prevent. A customer whose offer is new, or was covered, isn't left
// with nothing to choose, and is still covered for whatever happens next.
pub proof fn a_customer_keeps_a_choice(before: Board, after: Board, id: Text, now: Moment) {
  require after.hurts_nobody(before, now) and after.offers.has(id)
  require not before.offers.has(id) or before.free_hours(id, now).size > before.rivals(id, now).size
  claim after.free_hours(id, now).size > after.rivals(id, now).size
  claim any hour: Hour { hour > now and after.holds(id, hour) }

  prove after.holds(id, after.free_hours(id, now)[0])
}

// A customer is never offered an hour without the guarantee, however short their offer was before.
pub proof fn a_new_hour_comes_covered(
  before: Board,
  after: Board,
  id: Text,
  hour: Hour,
  now: Moment,
) {
  require after.hurts_nobody(before, now)
  require hour > now and after.holds(id, hour) and not before.holds(id, hour)
  claim after.free_hours(id, now).size > after.rivals(id, now).size
}

// The rule and the code both ask `hurts`, so this says what that has to mean for an offer that the
// clock has already left short.
pub proof fn a_short_offer_gets_no_shorter(before: Board, after: Board, id: Text, now: Moment) {
  require after.hurts_nobody(before, now) and after.offers.has(id)
  require before.free_hours(id, now).size <= before.rivals(id, now).size
  claim after.rivals(id, now).size - after.free_hours(id, now).size
    <= before.rivals(id, now).size - before.free_hours(id, now).size
}

// An offer that loses the booked hour also loses the rival that booked it.
proof fn booking_keeps_spare(board: Board, id: Text, hour: Hour, other: Text, now: Moment) {
  require board.holds(id, hour) and hour > now and other != id
  claim board.after_booking(id, hour).spare(other, now) >= board.spare(other, now)

  after = board.after_booking(id, hour)
  if board.holds(other, hour) {
    pigeonhole(board.free_hours(other, now), it => it, after.free_hours(other, now) + [hour])
    pigeonhole(after.rivals(other, now) + [id], it => it, board.rivals(other, now))
  } else {
    pigeonhole(board.free_hours(other, now), it => it, after.free_hours(other, now))
    pigeonhole(after.rivals(other, now), it => it, board.rivals(other, now))
  }
}
