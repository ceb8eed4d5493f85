// The guarantee: every open offer has more free hours than rivals. The server holds each change to
// it, and the page uses the same sums to warn of a change before it's sent.
//
// It works because a booking that takes one of an offer's hours also takes away one of its rivals.
// So however the other customers choose, there's an hour left. board_proofs.stet shows that.
part board_proofs

import json { Json }
import ./hour { Hour }

// An offer is a few hours. The limit keeps one from tying up the calendar, or slowing the server.
pub const max_offer_hours = 24

// The hours that each open offer holds, by its id. An hour leaves the board when it's booked or
// taken back. One that has begun stays, and just doesn't count.
pub data Board { offers: Map<Text, Set<Hour>> = Map() }

// Everyone who has signed in is sent the whole board, so it mustn't say who any customer is.
pub Board is Json

pub fn Board.holds(self, id: Str, hour: Hour) -> Bool {
  @offers.get(id) is some(hours) and hours.has(hour)
}

// The hours that this offer's customer can still choose from, earliest first.
pub fn Board.free_hours(self, id: Str, now: Moment) -> List<Hour> {
  claim result.all_distinct(hour => hour)
  claim every hour: Hour { result.has(hour) == (@holds(id, hour) and hour > now) }

  held = @offers.get(id) else return []
  held.keys().filter(hour => hour > now).sorted()
}

// The ids of the other offers that share a free hour with this one.
pub fn Board.rivals(self, id: Str, now: Moment) -> List<Text> {
  claim result.all_distinct(other => other)
  claim every other: Text {
    result.has(other)
      == (other != id
        and any hour: Hour { hour > now and @holds(id, hour) and @holds(other, hour) })
  }

  free = @free_hours(id, now)
  @offers.keys().filter(other => other != id and free.any(hour => @holds(other, hour)))
}

// How many hours an offer has beyond what it needs, which is one for each rival and one for its own
// customer. It's negative if the offer is short.
pub fn Board.spare(self, id: Str, now: Moment) -> Int {
  claim (result >= 0) == (@free_hours(id, now).size > @rivals(id, now).size)

  @free_hours(id, now).size - @rivals(id, now).size - 1
}

// Whether the change from `before` has left this offer short. One that the clock had already left
// short may stay so, or it would stop everybody's work. But it may not get shorter, and its
// customer may not be offered a new hour without the guarantee.
pub fn Board.hurts(self, id: Str, before: Board, now: Moment) -> Bool {
  spare = @spare(id, now)
  spare < 0
    and (not before.offers.has(id)
      or spare < before.spare(id, now)
      or @gives_new_hour(id, before, now))
}

pub fn Board.gives_new_hour(self, id: Str, before: Board, now: Moment) -> Bool {
  @free_hours(id, now).any(hour => not before.holds(id, hour))
}

pub fn Board.hurts_nobody(self, before: Board, now: Moment) -> Bool {
  @offers.keys().all(id => not @hurts(id, before, now))
}

pub fn Board.hurt_offers(self, before: Board, now: Moment) -> List<Text> {
  claim result.is_empty() == @hurts_nobody(before, now)

  @offers.keys().filter(id => @hurts(id, before, now))
}

// The offers that stop the lawyer from taking this hour back. A short offer would be no shorter
// without its last hour, since its rivals would go too, but its customer would have nothing.
pub fn Board.offers_needing(self, hour: Hour, now: Moment) -> List<Text> {
  claim if result.is_empty() { @without_hour(hour).hurts_nobody(self, now) }

  after = @without_hour(hour)
  @offers.keys().filter(id => after.hurts(id, self, now) or @free_hours(id, now) == [hour])
}

fn Board.has_room(self, id: Str, now: Moment) -> Bool {
  @offers.has(id) and @free_hours(id, now).size < max_offer_hours
}

pub fn Board.covers_holders_of(self, hour: Hour, now: Moment) -> Bool {
  claim result == (every id: Text {
    if @holds(id, hour) { @free_hours(id, now).size > @rivals(id, now).size }
  })

  @offers.keys().all(id => not @holds(id, hour) or @spare(id, now) >= 0)
}

// ## Changes
// Each returns a new board, so that the caller can see whom it would hurt.

// Adds an offer, or replaces its hours.
pub fn Board.with_offer(self, id: Str, hours: [Hour]) -> Board {
  claim every other: Text, hour: Hour {
    result.holds(other, hour) == if other == id { hours.has(hour) } else { @holds(other, hour) }
  }

  var offers = copy @offers
  offers[id] = Set.of(hours)
  Board { offers }
}

pub fn Board.without_offer(self, id: Str) -> Board {
  claim every other: Text {
    result.offers.has(other) == (@offers.has(other) and other != id)
  }

  claim every other: Text, hour: Hour {
    result.holds(other, hour) == (@holds(other, hour) and other != id)
  }

  var offers = copy @offers
  offers.swap_remove(id)
  Board { offers }
}

pub fn Board.with_hour(self, id: Str, added: Hour) -> Board {
  claim every other: Text { result.offers.has(other) == @offers.has(other) }
  claim every other: Text, hour: Hour {
    result.holds(other, hour)
      == (@holds(other, hour) or (other == id and hour == added and @offers.has(id)))
  }

  var offers = copy @offers
  if edit offers.get(id) is some(hours) { hours.add(added) }
  Board { offers }
}

pub fn Board.without_hour(self, gone: Hour) -> Board {
  claim every id: Text { result.offers.has(id) == @offers.has(id) }
  claim every id: Text, hour: Hour {
    result.holds(id, hour) == (@holds(id, hour) and hour != gone)
  }

  var offers = copy @offers
  for _, edit hours in offers { hours.swap_remove(gone) }
  Board { offers }
}

pub fn Board.after_booking(self, id: Str, hour: Hour) -> Board {
  // So nobody can confirm the same hour afterward.
  claim every other: Text { not result.holds(other, hour) }

  @without_offer(id).without_hour(hour)
}

// Gives a canceled call's hour back to the offers that lost it. It makes rivals of those that get
// it, so that may not be all of them, and then the earlier in `losers` come first.
pub fn Board.after_canceling(self, losers: [Text], hour: Hour, now: Moment) -> Board {
  claim result.hurts_nobody(self, now)
  claim every id: Text { result.offers.has(id) == @offers.has(id) }
  claim result.adds_only(hour, self)
  claim every id: Text {
    if result.holds(id, hour) and not @holds(id, hour) { losers.has(id) and @has_room(id, now) }
  }

  claim every id in losers {
    if @has_room(id, now) { result.holds(id, hour) or result.cannot_give(id, hour, now) }
  }

  var board = copy self
  for at, id in losers {
    invariant identical(board, self) or board.covers_holders_of(hour, now)
    invariant every other: Text { board.offers.has(other) == @offers.has(other) }
    invariant board.adds_only(hour, self)
    invariant every other: Text {
      if board.holds(other, hour) and not @holds(other, hour) {
        losers.has(other) and @has_room(other, now)
      }
    }

    invariant every other in losers[..at] {
      if @has_room(other, now) {
        board.holds(other, hour) or board.cannot_give(other, hour, now)
      }
    }

    if not @has_room(id, now) { continue }
    proposed = board.with_hour(id, hour)
    if proposed.covers_holders_of(hour, now) {
      board = proposed
    } else {
      prove board.cannot_give(id, hour, now) by { sharing_gets_no_easier(proposed, hour, now) }
    }
  }

  proof sharing_hurts_nobody(self, board, hour, now)
  board
}
