// These tests break each rule in `State.rules` on purpose. The mutations never do, so nothing else
// would notice if a rule were weakened or removed.
import ./team { march, tuesday }

// The lawyer has posted 9:00 and 10:00 on Tuesday, and Ann has offered 9:00 to Acme.
fn sample_state() -> State {
  var sample = State {}
  for hour in tuesday([9, 10]) { sample.hours.insert(hour, Posting { posted_by: "lee" }) }
  force_offer(edit sample, "acme", "ann", [9])
  sample
}

fn force_offer(edit current: State, id: Str, negotiator_id: Str, hours: [Int]) {
  offered = tuesday(hours)
  current.offers.put(id, Offer { negotiator_id, offered: Set.of(offered), made_at: Moment.epoch() })
  current.board = current.board.with_offer(id, offered)
  force_customer(edit current, id, negotiator_id, "Acme")
}

fn force_customer(edit current: State, id: Str, owner: Str, name: CustomerName) {
  current.customers.put(id, Private(owner, SavedCustomer { name, note: "", zone: none }))
}

fn force_status(edit current: State, id: Str, status: Status) {
  _ = current.offers.update(id, offer => { offer.status = status })
  current.board = current.board.without_offer(id)
}

fn add_offered(edit current: State, id: Str, hour: Hour) {
  _ = current.offers.update(id, offer => { offer.offered.add(hour) })
}

// Returns whether the rules let `user_id` make this edit.
fn is_allowed(
  user_id: Str,
  role: Int = 0,
  before: State = sample_state(),
  now: Moment = Moment.epoch(),
  make_edit: fn(edit State),
) -> Bool {
  var after = copy before, tx = saved_state.fake_tx(user_id, now, role)
  make_edit(edit after)
  saved_state.run_rules(before, after, edit tx)
  tx.broken_rule is none  // It's an Error, whose text() is the rule's message, or else its name.
}

test "only staff can set someone else's name" {
  expect is_allowed("ann", current => current.names.put("ann", "Ann"))
  expect not is_allowed("bo", current => current.names.put("ann", "Ann"))
  expect is_allowed("bo", Role.lawyer.rank(), current => current.names.put("ann", "Ann"))
}

test "nobody sends an invitation in someone else's name" {
  expect who_may(current => current.inviters.put("cy", "lee")) == ["lee"]
}

test "only staff post hours or take them back" {
  posting = Posting { posted_by: "lee" }
  expect is_allowed("lee", Role.lawyer.rank(), current => current.hours.put(march(2, 15), posting))
  expect not is_allowed("ann", current => current.hours.put(march(2, 15), posting))
  expect not is_allowed("ann", current => current.hours.remove(march(2, 9)))
  expect who_may(current => current.hours.remove(march(2, 10))) == ["lee", "al"]
}

test "no change leaves an offer short" {
  expect is_allowed("bo", current => force_offer(edit current, "birch", "bo", [10]))
  expect not is_allowed("bo", current => force_offer(edit current, "birch", "bo", []))
  expect not is_allowed("bo", current => force_offer(edit current, "birch", "bo", [9, 10]))
}

test "nobody makes an offer in someone else's name, or of an hour that isn't posted" {
  expect not is_allowed("bo", current => force_offer(edit current, "birch", "ann", [10]))
  expect not is_allowed("bo", current => force_offer(edit current, "birch", "bo", [11]))
}

test "not even an admin takes over an offer, or its customer" {
  admin = Role.admin.rank()
  expect not is_allowed("al", admin, current => force_offer(edit current, "acme", "al", [9]))
  expect not is_allowed("al", admin, current => force_customer(edit current, "acme", "al", "Acme"))
}

test "every offer has a customer, who can't be handed to a rival" {
  expect not is_allowed("ann", current => force_customer(edit current, "acme", "bo", "Acme"))
  expect not is_allowed("ann", current => current.customers.remove("acme"))
  expect not is_allowed("bo", current => {
    force_offer(edit current, "birch", "bo", [10])
    current.customers.remove("birch")
  })
}

// Returns who may make this edit, of the negotiators Ann and Bo, the lawyer Lee, the admin Al
// and a visitor, whose id is empty.
fn who_may(before: State = sample_state(), make_edit: fn(edit State)) -> List<Text> {
  people: List<(Text, Role)> = [
    ("ann", :negotiator), ("bo", :negotiator), ("lee", :lawyer), ("al", :admin), ("", :negotiator),
  ]
  var allowed = List<Text>()
  for (user_id, role) in people {
    if is_allowed(user_id, role.rank(), before: before, make_edit) { allowed.push(user_id) }
  }

  allowed
}

test "neither a rival nor the lawyer changes, confirms or withdraws an offer" {
  (nine, ten) = (march(2, 9), march(2, 10))
  expect who_may(it => force_status(edit it, "acme", :withdrawn)) == ["ann", "al"]
  expect who_may(it => force_status(edit it, "acme", :booked(nine))) == ["ann", "al"]
  expect who_may(it => force_customer(edit it, "acme", "ann", "Apex")) == ["ann", "al"]
  expect who_may(it => add_offered(edit it, "acme", ten)) == ["ann", "al"]
}

fn force_link(edit current: State, id: Str, seed: u8) {
  current.links.put(id, Link { hash: [seed; 32], code: Private("ann", "code {seed}") })
}

test "only its negotiator or an admin changes a link, and makes one only while the offer is open" {
  expect who_may(it => force_link(edit it, "acme", 1)) == ["ann", "al"]
  expect who_may(it => force_link(edit it, "nobody's", 1)).is_empty()

  var ended = sample_state()
  force_status(edit ended, "acme", :withdrawn)
  expect who_may(before: ended, it => force_link(edit it, "acme", 1)).is_empty()
  force_link(edit ended, "acme", 1)
  expect who_may(before: ended, it => force_link(edit it, "acme", 2)) == ["ann", "al"]
  expect who_may(before: ended, it => it.links.remove("acme")) == ["ann", "al"]
}

test "anyone else may only book an offer that has a link, as its customer, and change no more" {
  (nine, ten) = (march(2, 9), march(2, 10))
  var linked = sample_state()
  force_link(edit linked, "acme", 1)
  expect who_may(before: linked, it => force_status(edit it, "acme", :booked(nine)))
    == ["ann", "bo", "lee", "al", ""]
  expect who_may(before: linked, it => force_status(edit it, "acme", :booked(ten))).is_empty()
  expect who_may(before: linked, it => force_status(edit it, "acme", :withdrawn)) == ["ann", "al"]

  may_do_more = who_may(before: linked, current => {
    force_status(edit current, "acme", :booked(nine))
    add_offered(edit current, "acme", ten)
  })

  may_sign_it = who_may(before: linked, current => {
    force_status(edit current, "acme", :booked(nine))
    _ = current.offers.update("acme", offer => { offer.decided_by = "ann" })
  })

  expect may_do_more == ["ann", "al"] and may_sign_it == ["ann", "al"]
  force_status(edit linked, "acme", :booked(nine))
  expect who_may(before: linked, it => force_status(edit it, "acme", :canceled(nine)))
    == ["ann", "lee", "al"]
}

fn force_mark(edit current: State, is_marked: Bool) {
  _ = current.offers.update("acme", offer => { offer.wants_other_times = is_marked })
}

test "others mark an offer only if it has a link, and the mark goes only with a new hour or its end" {
  var linked = sample_state()
  expect who_may(before: linked, it => force_mark(edit it, true)) == ["ann", "al"]
  force_link(edit linked, "acme", 1)
  expect who_may(before: linked, it => force_mark(edit it, true)).size == 5

  force_mark(edit linked, true)
  expect who_may(before: linked, it => force_mark(edit it, false)).is_empty()
  expect who_may(before: linked, it => remake_acme(edit it, :open)) == ["ann", "al"]
  expect who_may(before: linked, it => force_status(edit it, "acme", :withdrawn)).is_empty()
}

test "neither a rival nor the lawyer adds an hour to an offer, or drops one that's still free" {
  var both = sample_state()
  remake_acme(edit both, :open)
  var just_nine = copy both
  just_nine.board = both.board.without_hour(march(2, 10))

  expect who_may(before: both, it => { it.board = just_nine.board }) == ["ann", "al"]
  expect who_may(before: just_nine, it => { it.board = both.board }) == ["ann", "al"]
  moved = both.board.without_hour(march(2, 9))
  expect who_may(before: just_nine, it => { it.board = moved }) == ["ann", "al"]

  may_take_back = who_may(before: both, current => {
    current.board = just_nine.board
    current.hours.remove(march(2, 10))
  })

  expect may_take_back == ["lee", "al"]
}

test "the lawyer may cancel a call, but not edit its offer while doing so" {
  var booked = sample_state()
  force_status(edit booked, "acme", :booked(march(2, 9)))
  canceled = Status.canceled(march(2, 9))
  expect who_may(before: booked, it => force_status(edit it, "acme", canceled))
    == ["ann", "lee", "al"]

  may_edit_too = who_may(before: booked, current => {
    force_status(edit current, "acme", canceled)
    add_offered(edit current, "acme", march(2, 10))
  })

  expect may_edit_too == ["ann", "al"]
}

test "an offer is only booked at a free hour of its own" {
  (nine, ten) = (march(2, 9), march(2, 10))
  expect is_allowed("ann", current => force_status(edit current, "acme", :booked(nine)))
  expect not is_allowed("ann", current => force_status(edit current, "acme", :booked(ten)))
  expect not is_allowed(
    "ann",
    now: nine,
    current => force_status(edit current, "acme", :booked(nine)),
  )
}

test "an offer isn't booked at an hour that it has lost, even if that's free again" {
  var lost_ten = sample_state()
  add_offered(edit lost_ten, "acme", march(2, 10))
  expect who_may(before: lost_ten, it => force_status(edit it, "acme", :booked(march(2, 10))))
    .is_empty()
}

test "a new offer is open" {
  expect not is_allowed("bo", current => {
    force_offer(edit current, "birch", "bo", [10])
    force_status(
      edit current,
      "birch",
      each(Status.withdrawn, :booked(march(2, 10)), :canceled(march(2, 10))),
    )
  })
}

test "a call can only be canceled, until it begins, and its hour stays posted" {
  nine = march(2, 9)
  var booked = sample_state()
  force_status(edit booked, "acme", :booked(nine))
  expect is_allowed("ann", before: booked, it => force_status(edit it, "acme", :canceled(nine)))
  expect not is_allowed(
    "ann",
    before: booked,
    now: nine,
    it => force_status(edit it, "acme", :canceled(nine)),
  )
  expect not is_allowed("ann", before: booked, it => force_status(edit it, "acme", :withdrawn))
  expect not is_allowed("ann", before: booked, it => force_offer(edit it, "acme", "ann", [10]))
  expect not is_allowed("lee", Role.lawyer.rank(), before: booked, it => it.hours.remove(nine))
}

test "a status takes only these steps, so a call is canceled at the hour that it was booked for" {
  (nine, ten) = (march(2, 9), march(2, 10))
  statuses: List<Status> = [
    :open,
    :withdrawn,
    :booked(nine),
    :booked(ten),
    :canceled(nine),
    :canceled(ten),
  ]
  steps: List<(Status, Status)> = [
    (:open, :withdrawn),
    (:open, :booked(nine)),
    (:open, :booked(ten)),
    (:booked(nine), :canceled(nine)),
    (:booked(ten), :canceled(ten)),
  ]

  for old_status in statuses {
    var before = sample_state()
    remake_acme(edit before, old_status)
    for new_status in statuses {
      is_step = old_status == new_status or steps.has((old_status, new_status))
      expect is_allowed("ann", before: before, it => remake_acme(edit it, new_status)) == is_step
    }

    expect not is_allowed("ann", before: before, current => {
      current.offers.remove("acme")
      current.customers.remove("acme")
      current.board = Board {}
    })
  }
}

fn remake_acme(edit current: State, status: Status) {
  force_offer(edit current, "acme", "ann", [9, 10])
  if status is not :open { force_status(edit current, "acme", status) }
}

test "the board has every open offer, and no other" {
  expect not is_allowed("ann", current => { current.board = Board {} })
  expect not is_allowed("ann", current => {
    current.board = current.board.with_offer("nobody's", tuesday([10]))
  })

  expect not is_allowed("bo", current => {
    force_offer(edit current, "birch", "bo", [10])
    current.board = current.board.without_offer("birch")
  })

  expect not is_allowed("ann", current => {
    _ = current.offers.update("acme", offer => { offer.status = :withdrawn })
  })
}

test "an hour that the customer wasn't offered can't be held or booked for them" {
  (nine, ten) = (march(2, 9), march(2, 10))
  wider = Board {}.with_offer("acme", [nine, ten])
  expect not is_allowed("ann", current => { current.board = wider })
  expect is_allowed("ann", current => {
    current.board = wider
    add_offered(edit current, "acme", ten)
  })

  // Not even if the board has it already, and the booking adds it to the offer.
  var drifted = sample_state()
  drifted.board = wider
  expect not is_allowed("ann", before: drifted, it => remake_acme(edit it, :booked(ten)))
}

test "an hour that's held or booked stays among those that were offered" {
  var booked = sample_state()
  force_status(edit booked, "acme", :booked(march(2, 9)))
  for before in [sample_state(), booked] {
    expect not is_allowed("ann", before: before, current => {
      _ = current.offers.update("acme", offer => { offer.offered = Set() })
    })
  }
}

// Ann has offered 9:00 and 10:00 to Acme, and Bo has offered the same hours to Birch.
fn state_with_rivals() -> State {
  var sample = sample_state()
  remake_acme(edit sample, :open)
  force_offer(edit sample, "birch", "bo", [9, 10])
  sample
}

test "a booked hour has to leave every offer, and can't be offered again" {
  (nine, rivals) = (march(2, 9), state_with_rivals())
  expect not is_allowed("ann", before: rivals, it => force_status(edit it, "acme", :booked(nine)))
  expect is_allowed("ann", before: rivals, current => {
    force_status(edit current, "acme", :booked(nine))
    current.board = current.board.without_hour(nine)
  })

  var booked = sample_state()
  force_status(edit booked, "acme", :booked(nine))
  expect not is_allowed("bo", before: booked, it => force_offer(edit it, "birch", "bo", [9]))
}

fn force_taken_from(edit current: State, id: Str, losers: [Text]) {
  _ = current.offers.update(id, offer => { offer.taken_from = losers })
}

// Bo books 9:00 for Birch, and records that these offers lost it.
fn book_birch(edit current: State, losers: [Text]) {
  force_status(edit current, "birch", :booked(march(2, 9)))
  force_taken_from(edit current, "birch", losers)
  current.board = current.board.without_hour(march(2, 9))
}

test "a call is only recorded as taking its hour from offers that had it, and only as it's booked" {
  var rivals = state_with_rivals()
  force_offer(edit rivals, "delta", "ann", [10])
  expect who_may(before: rivals, it => book_birch(edit it, ["acme"])) == ["bo", "al"]
  expect who_may(before: rivals, it => book_birch(edit it, ["acme", "delta"])).is_empty()
  expect who_may(before: rivals, it => book_birch(edit it, ["birch"])).is_empty()
  expect who_may(before: rivals, it => force_taken_from(edit it, "birch", ["acme"])).is_empty()

  book_birch(edit rivals, ["acme"])
  expect who_may(before: rivals, it => force_taken_from(edit it, "birch", ["delta"])).is_empty()
  expect who_may(before: rivals, it => force_taken_from(edit it, "birch", [])).is_empty()
}

fn cancel_birch(edit current: State, regaining: [Text], hour: Int = 9) {
  force_status(edit current, "birch", :canceled(march(2, 9)))
  for id in regaining { current.board = current.board.with_hour(id, march(2, hour)) }
}

test "whoever cancels a call may give its hour to an offer that lost it, and no other hour" {
  var booked = state_with_rivals()
  booked.hours.insert(march(2, 11), Posting { posted_by: "lee" })
  add_offered(edit booked, "acme", march(2, 11))
  var unrecorded = copy booked
  book_birch(edit booked, ["acme"])
  book_birch(edit unrecorded, [])
  expect who_may(before: booked, it => cancel_birch(edit it, ["acme"])) == ["bo", "lee", "al"]
  expect who_may(before: booked, it => cancel_birch(edit it, ["acme"], hour: 11)) == ["al"]
  expect who_may(before: unrecorded, it => cancel_birch(edit it, ["acme"])) == ["al"]

  // Nor may they give it later.
  cancel_birch(edit booked, [])
  expect who_may(before: booked, it => cancel_birch(edit it, ["acme"])) == ["ann", "al"]
}

test "no one change books an hour by canceling the call that got there first" {
  nine = march(2, 9)
  var drifted = state_with_rivals()
  force_status(edit drifted, "acme", :booked(nine))
  may_bump = who_may(before: drifted, current => {
    force_status(edit current, "acme", :canceled(nine))
    force_status(edit current, "birch", :booked(nine))
  })

  expect may_bump.is_empty()
}

// Returns whether a server would start, had another release saved this edit.
fn would_start(make_edit: fn(edit State)) -> Bool {
  var saved = state_with_rivals()
  make_edit(edit saved)
  saved.has_valid_rows()
}

test "a server doesn't start on rows that the proofs don't cover" {
  nine = march(2, 9)
  expect would_start(_ => {})
  expect not would_start(it => it.hours.remove(nine))
  expect not would_start(it => it.offers.remove("acme"))
  expect not would_start(it => { it.board = it.board.without_offer("acme") })
  expect not would_start(it => force_status(edit it, "acme", :booked(nine)))
  expect not would_start(saved => {
    force_status(edit saved, "acme", :booked(nine))
    force_status(edit saved, "birch", :booked(nine))
  })

  expect not would_start(saved => {
    force_status(edit saved, "acme", :booked(nine))
    force_status(edit saved, "birch", :withdrawn)
    saved.hours.remove(nine)
  })
}
