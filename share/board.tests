const midnight = Moment.epoch()

fn at(hour: Int) -> Hour { midnight + 1h * hour }

// The offers' ids are their positions.
fn board_of(offers: [List<Int>]) -> Board {
  var board = Board {}
  for id, hours in offers { board = board.with_offer("{id}", hours.map(at)) }
  board
}

test "a rival counts once however many hours it shares, and a rival's rival doesn't count" {
  board = board_of([[1, 2, 3], [2, 3, 4], [4, 5], [6]])
  expect ["0", "1", "2", "3"].map(id => board.rivals(id, midnight).size) == [1, 2, 1, 0]
  expect ["0", "1", "2", "3"].map(id => board.spare(id, midnight)) == [1, 0, 0, 0]
}

test "an hour counts once, and not from the moment that it begins" {
  board = board_of([[3, 1, 2, 3], [1, 4]])
  expect board.free_hours("0", at(1) - 1ms) == [at(1), at(2), at(3)]
  expect board.free_hours("0", at(1)) == [at(2), at(3)]
  expect board.rivals("0", at(1)).is_empty()
}

test "a new offer can hurt itself, or one that has no hour to spare" {
  board = board_of([[1], [2, 3]])
  expect board.with_offer("new", []).hurt_offers(board, midnight) == ["new"]
  expect board.with_offer("new", [at(2)]).hurt_offers(board, midnight) == ["new"]
  expect board.with_offer("new", [at(1), at(4)]).hurt_offers(board, midnight) == ["0"]
  expect board.with_offer("new", [at(2), at(3)]).hurts_nobody(board, midnight)
}

test "an offer that the clock has left short stops only what would make it shorter" {
  board = board_of([[1, 2], [2, 3, 4]])
  expect board.spare("0", at(1)) == -1
  expect board.with_offer("new", [at(4), at(5)]).hurts_nobody(board, at(1))
  expect board.with_offer("new", [at(2), at(5), at(6)]).hurt_offers(board, at(1)) == ["0"]
}

// Every offer on this board has lost hour 50 to a call.
fn getting_back(offers: [List<Int>], now: Moment = midnight) -> List<Text> {
  board = board_of(offers)
  after = board.after_canceling(board.offers.keys(), at(50), now)
  board.offers.keys().filter(id => after.holds(id, at(50)))
}

test "an hour goes back to all who lost it, unless they'd then have too many rivals" {
  expect getting_back([]).is_empty()
  expect getting_back([[1], [2]]) == ["0", "1"]
  expect getting_back([[1, 2], [3, 4], [5, 6]]) == ["0", "1", "2"]
  expect getting_back([[1], [2], [3]]) == ["0", "1"]

  // The third could spare two rivals, but the first couldn't.
  expect getting_back([[1], [2, 3], [4, 5]]) == ["0", "1"]

  // One that's passed over doesn't stop a later one.
  expect getting_back([[1, 2], [3, 4], [5], [6, 7]]) == ["0", "1", "3"]
}

test "a short offer gets an hour back only if that covers it" {
  expect getting_back([[1], [1]], now: at(1)) == ["0"]
  expect getting_back([[2], [2], [2, 3, 4]]) == ["2"]
}

test "an offer that has ended or is full doesn't get an hour back, and past hours don't fill it" {
  full = List.filled_by(24, hour => hour + 1)
  expect getting_back([full]).is_empty()
  expect getting_back([full], now: at(1)) == ["0"]
  expect board_of([[1]]).after_canceling(["ended"], at(50), midnight) == board_of([[1]])
}

type Small = Int where 1 <= it <= 8

test "whichever customers choose first, and whatever they choose, each gets an hour of their own" (
  wanted: List<List<Small>>,
  picks: [u8; 16],
) {
  var board = Board {}, booked = Set<Hour>()
  for id, hours in wanted {
    proposed = board.with_offer("{id}", hours.map(hour => at(hour)))
    if proposed.hurts_nobody(board, midnight) { board = proposed }
  }

  for turn in 0..board.offers.size {
    id = copy board.offers.key_at(Int(picks[turn * 2]) % board.offers.size)
    choices = board.free_hours(id, midnight)
    expect not choices.is_empty()
    chosen = choices[Int(picks[turn * 2 + 1]) % choices.size]
    expect booked.add(chosen)
    board = board.after_booking(id, chosen)
  }
}

test "giving an hour back hurts nobody, and would if one more offer got it" (
  wanted: List<List<Small>>,
  clock: Small,
) {
  (board, now) = (board_of(wanted.map(hours => hours.map(hour => Int(hour)))), at(clock - 1))
  after = board.after_canceling(board.offers.keys(), at(50), now)
  expect after.hurts_nobody(board, now)
  for id in board.offers.keys() {
    expect after.holds(id, at(50)) or not after.with_hour(id, at(50)).hurts_nobody(board, now)
  }
}
