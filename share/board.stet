// The guarantee: every open offer has more free hours than rivals. The server holds each change to
// it, and the page uses the same sums to warn of a change before it's sent.
//
// It works because a booking that takes one of an offer's hours also takes away one of its rivals.
// So however the other customers choose, there's an hour left. board_proofs.stet shows that.
part board_proofs

import json { Json }
import ./hour { Hour }

// An offer is a few hours. The limit keeps one from tying up the calendar, or slowing the server.
pub const max_offer_hours = 24

// The hours that each open offer holds, by its id. An hour leaves the board when it's booked or
// taken back. One that has begun stays, and just doesn't count.
pub data Board { offers: Map<Text, Set<Hour>> = Map() }

// Everyone who has signed in is sent the whole board, so it mustn't say who any customer is.
pub Board is Json

pub fn Board.holds(self, id: Str, hour: Hour) -> Bool {
  @offers.get(id) is some(hours) and hours.has(hour)
}

// The hours that this offer's customer can still choose from, earliest first.
pub fn Board.free_hours(self, id: Str, now: Moment) -> List<Hour> {
  claim result.all_distinct(hour => hour)
  claim every hour: Hour { result.has(hour) == (@holds(id, hour) and hour > now) }

  held = @offers.get(id) else return []
  held.keys().filter(hour => hour > now).sorted()
}

// The ids of the other offers that share a free hour with this one.
pub fn Board.rivals(self, id: Str, now: Moment) -> List<Text> {
  claim result.all_distinct(other => other)
  claim every other: Text {
    result.has(other)
      == (other != id
        and any hour: Hour { hour > now and @holds(id, hour) and @holds(other, hour) })
  }

  free = @free_hours(id, now)
  @offers.keys().filter(other => other != id and free.any(hour => @holds(other, hour)))
}

// How many hours an offer has beyond what it needs, which is one for each rival and one for its own
// customer. It's negative if the offer is short.
pub fn Board.spare(self, id: Str, now: Moment) -> Int {
  claim (result >= 0) == (@free_hours(id, now).size > @rivals(id, now).size)

  @free_hours(id, now).size - @rivals(id, now).size - 1
}

// Whether the change from `before` has left this offer short. One that the clock had already left
// short may stay so, or it would stop everybody's work. But it may not get shorter, and its
// customer may not be offered a new hour without the guarantee.
pub fn Board.hurts(self, id: Str, before: Board, now: Moment) -> Bool {
  spare = @spare(id, now)
  spare < 0
    and (not before.offers.has(id)
      or spare < before.spare(id, now)
      or @gives_new_hour(id, before, now))
}

pub fn Board.gives_new_hour(self, id: Str, before: Board, now: Moment) -> Bool {
  @free_hours(id, now).any(hour => not before.holds(id, hour))
}

pub fn Board.hurts_nobody(self, before: Board, now: Moment) -> Bool {
  @offers.keys().all(id => not @hurts(id, before, now))
}

pub fn Board.hurt_offers(self, before: Board, now: Moment) -> List<Text> {
  claim result.is_empty() == @hurts_nobody(before, now)

  @offers.keys().filter(id => @hurts(id, before, now))
}

// The offers that stop the lawyer from taking this hour back. A short offer would be no shorter
// without its last hour, since its rivals would go too, but its customer would have nothing.
pub fn Board.offers_needing(self, hour: Hour, now: Moment) -> List<Text> {
  claim if result.is_empty() { @without_hour(hour).hurts_nobody(self, now) }

  after = @without_hour(hour)
  @offers.keys().filter(id => after.hurts(id, self, now) or @free_hours(id, now) == [hour])
}

// Which of the offers that lost an hour to a call get it back when that's canceled. It makes rivals
// of those that do, so it may not be all of them, and then the earlier in `losers` come first.
pub fn Board.getting_back(self, losers: [Text], hour: Hour, now: Moment) -> List<Text> {
  var chosen = List<Text>()
  for id in losers {
    proposed = (copy chosen) + [id]
    if @has_room(id, now) and @can_share(proposed, hour, now) { chosen = proposed }
  }

  chosen
}

fn Board.has_room(self, id: Str, now: Moment) -> Bool {
  @offers.has(id) and @free_hours(id, now).size < max_offer_hours
}

// Whether every offer that has this hour would be covered, were it given to these.
fn Board.can_share(self, ids: [Text], hour: Hour, now: Moment) -> Bool {
  after = @with_hour(ids, hour)
  after.offers.keys().all(id => not after.holds(id, hour) or after.spare(id, now) >= 0)
}

// ## Changes
// Each returns a new board, so that the caller can see whom it would hurt.

// Adds an offer, or replaces its hours.
pub fn Board.with_offer(self, id: Str, hours: [Hour]) -> Board {
  claim every other: Text, hour: Hour {
    result.holds(other, hour) == if other == id { hours.has(hour) } else { @holds(other, hour) }
  }

  var offers = copy @offers
  offers[id] = Set.of(hours)
  Board { offers }
}

pub fn Board.without_offer(self, id: Str) -> Board {
  claim every other: Text {
    result.offers.has(other) == (@offers.has(other) and other != id)
  }

  claim every other: Text, hour: Hour {
    result.holds(other, hour) == (@holds(other, hour) and other != id)
  }

  var offers = copy @offers
  offers.swap_remove(id)
  Board { offers }
}

pub fn Board.with_hour(self, ids: [Text], added: Hour) -> Board {
  claim every id: Text { result.offers.has(id) == @offers.has(id) }
  claim every id: Text, hour: Hour {
    result.holds(id, hour)
      == (@holds(id, hour) or (hour == added and ids.has(id) and @offers.has(id)))
  }

  var offers = copy @offers
  for id, edit hours in offers {
    if ids.has(id) { hours.add(added) }
  }

  Board { offers }
}

pub fn Board.without_hour(self, gone: Hour) -> Board {
  claim every id: Text { result.offers.has(id) == @offers.has(id) }
  claim every id: Text, hour: Hour {
    result.holds(id, hour) == (@holds(id, hour) and hour != gone)
  }

  var offers = copy @offers
  for _, edit hours in offers { hours.swap_remove(gone) }
  Board { offers }
}

pub fn Board.after_booking(self, id: Str, hour: Hour) -> Board {
  // So nobody can confirm the same hour afterward.
  claim every other: Text { not result.holds(other, hour) }

  @without_offer(id).without_hour(hour)
}
