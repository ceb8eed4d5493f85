// These tests break each rule in `State.rules` on purpose. The mutations never do, so nothing else
// would notice if a rule were weakened or removed.
import ./team { march, tuesday }

// The lawyer has posted 9:00 and 10:00 on Tuesday, and Ann has offered 9:00 to Acme.
fn sample_state() -> State {
  var sample = State {}
  for hour in tuesday([9, 10]) { sample.hours.insert(hour, Posting { posted_by: "lee" }) }
  force_offer(edit sample, "acme", "ann", [9])
  sample
}

fn force_offer(edit current: State, id: Str, negotiator_id: Str, hours: [Int]) {
  offered = tuesday(hours)
  current.offers.put(id, Offer { negotiator_id, offered: Set.of(offered), made_at: Moment.epoch() })
  current.board = current.board.with_offer(id, offered)
}

// Returns whether the rules let `user_id` make this edit to the sample.
fn is_allowed(user_id: Str, role: Int = 0, make_edit: fn(edit State)) -> Bool {
  before = sample_state()
  var after = copy before, tx = saved_state.fake_tx(user_id, Moment.epoch(), role)
  make_edit(edit after)
  saved_state.run_rules(before, after, edit tx)
  tx.broken_rule is none  // It's an Error, whose text() is the rule's message, or else its name.
}

test "only staff can set someone else's name" {
  expect is_allowed("ann", current => current.names.put("ann", "Ann"))
  expect not is_allowed("bo", current => current.names.put("ann", "Ann"))
  expect is_allowed("bo", Role.lawyer.rank(), current => current.names.put("ann", "Ann"))
}

test "only staff post hours or take them back" {
  posting = Posting { posted_by: "lee" }
  expect is_allowed("lee", Role.lawyer.rank(), current => current.hours.put(march(2, 15), posting))
  expect not is_allowed("ann", current => current.hours.put(march(2, 15), posting))
  expect not is_allowed("ann", current => current.hours.remove(march(2, 9)))
}

test "no change leaves an offer short" {
  expect is_allowed("bo", current => force_offer(edit current, "birch", "bo", [10]))
  expect not is_allowed("bo", current => force_offer(edit current, "birch", "bo", []))
  expect not is_allowed("bo", current => force_offer(edit current, "birch", "bo", [9, 10]))
}

test "nobody makes an offer in someone else's name, or of an hour that isn't posted" {
  expect not is_allowed("bo", current => force_offer(edit current, "birch", "ann", [10]))
  expect not is_allowed("bo", current => force_offer(edit current, "birch", "bo", [11]))
}
