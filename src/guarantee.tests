// Compares the server with a plain model of the spec, which shares no code with it.
import calls
import server/scenarios { TestClient, anonymous, kill, start, wait }
import ../share/hour { Hour }
import ../share/status { Status }
import ./account { signed_in }
import ./by_link
import ./hours
import ./links
import ./main { play }
import ./overview
import ./team {
  Team, cancel, change_hours, choose, code_of, march, offer, set_up_team, take_back, tuesday,
  withdraw,
}

type Person = ann | bo | lee | admin
type Slot = Int where 9 <= it <= 15  // An hour of Tuesday. The last isn't posted at first.
type Age = Int where 0 <= it <= 3    // Picks an offer, open or not. The newest is 0.

type Step =
  | make(Slot, Slot, Slot)
  | add(Age, Slot)
  | drop(Age, Slot)
  | swap(Age, Slot, Slot)
  | confirm(Age, Slot)
  | withdraw(Age)
  | cancel(Age)
  | post(Slot, Slot)
  | take_back(Slot)
  | clear(Slot, Slot, Slot)
  | link(Age, LinkChange)
  | book_by_link(Age, Slot)
  | ask_by_link(Age)
  | let_an_hour_pass

type LinkChange = make | replace | turn_off

// ## The model

type Stage = open | booked(Int) | withdrawn | canceled(Int)

// `left` has the hours that its customer can still choose from, and `lost_to_calls` those that a
// call has now, and that it hasn't dropped.
data ModelOffer {
  owner: Person,
  offered: List<Int>,
  left: List<Int>,
  lost_to_calls: List<Int> = [],
  stage: Stage = :open,
  has_link: Bool = false,
  is_marked: Bool = false,
}

data Model {
  posted: List<Int> = [9, 10, 11, 12, 13, 14],
  offers: List<ModelOffer> = [],  // Oldest first.
  clock: Int = 8,
}

fn Step.age(self) -> Age? {
  match self {
    :add(age, _) | :drop(age, _) | :swap(age, _, _) => age
    :confirm(age, _) | :withdraw(age) | :cancel(age) => age
    :link(age, _) | :book_by_link(age, _) | :ask_by_link(age) => age
    else => none
  }
}

fn Step.is_by_link(self) -> Bool { self is :book_by_link(_, _) | :ask_by_link(_) }

fn position(age: Age, offer_count: Int) -> Int { offer_count - 1 - age % offer_count }

fn Model.who_may(self, step: Step) -> List<Person> {
  if step is :make(_, _, _) { return [:ann, :bo, :admin] }
  if step.is_by_link() { return Person.all }  // It doesn't matter whose browser it is.
  age = step.age() else return [:lee, :admin]
  owner = @offers[position(age, @offers.size)].owner
  if step is :cancel(_) { [owner, :lee, :admin] } else { [owner, :admin] }
}

fn Model.is_booked(self, slot: Int) -> Bool { @offers.any(it => it.stage == :booked(slot)) }

fn Model.is_free(self, slot: Int) -> Bool {
  slot > @clock and @posted.has(slot) and not @is_booked(slot)
}

fn Model.hours_missing(self, at: Int) -> Int {
  if @offers.get(at)?.stage != :open { return 0 }

  var rivals = 0
  for other, rival in @offers {
    if other != at and rival.left.any(slot => @offers[at].left.has(slot)) { rivals += 1 }
  }

  max(0, rivals + 1 - @offers[at].left.size)
}

fn Model.use_up(edit self, slot: Int) {
  for edit each_offer in @offers { each_offer.left.retain(it => it != slot) }
}

fn Model.lacks_link_for(self, step: Step) -> Bool {
  step.is_by_link()
    and step.age() is some(age)
    and not @offers[position(age, @offers.size)].has_link
}

// Returns none if the step should be refused, even to someone who may take it.
fn Model.after(self, person: Person, step: Step) -> Model? {
  if @lacks_link_for(step) { return none }

  var next = copy self
  is_possible = match step {
    :make(a, b, c) => next.make(person, [a, b, c])
    :add(age, slot) => next.change(age, [slot], [])
    :drop(age, slot) => next.change(age, [], [slot])
    :swap(age, added, dropped) => next.change(age, [added], [dropped])
    :confirm(age, slot) | :book_by_link(age, slot) => next.confirm(age, slot)
    :withdraw(age) => next.close(age, :withdrawn)
    :cancel(age) => next.cancel(age)
    :post(a, b) => next.post([a, b])
    :take_back(slot) => next.take_back(slot)
    :clear(a, b, c) => next.clear([a, b, c])
    :link(age, change) => next.link(age, change)
    :ask_by_link(age) => next.ask(age)
    :let_an_hour_pass => {
      next.clock += 1
      next.use_up(@clock + 1)
      return next
    }
  }

  if not is_possible { return none }

  // These are never refused for another offer's sake.
  if step.is_by_link()
      or step is :confirm(_, _) | :withdraw(_) | :cancel(_) | :post(_, _) | :clear(_, _, _) {
    return next
  }

  for at in 0..next.offers.size {
    had = @offers.get(at)?.left else []
    has_new_hour = next.offers[at].left.any(slot => not had.has(slot))
    if has_new_hour { next.offers[at].is_marked = false }
    may_miss = if has_new_hour { 0 } else { @hours_missing(at) }
    if next.hours_missing(at) > may_miss { return none }
  }

  next
}

// Each of these returns whether its step was possible.
fn Model.make(edit self, owner: Person, slots: [Int]) -> Bool {
  @offers.push(ModelOffer { owner, offered: in_order(slots), left: in_order(slots) })
  slots.all(slot => @is_free(slot))
}

fn Model.change(edit self, age: Age, added: [Int], dropped: [Int]) -> Bool {
  are_free = added.all(slot => @is_free(slot))
  edit changed = @offers[position(age, @offers.size)]
  changed.offered = in_order(changed.offered.filter(slot => not dropped.has(slot)) + added)
  changed.left = in_order(changed.left.filter(slot => not dropped.has(slot)) + added)
  changed.lost_to_calls.retain(slot => not dropped.has(slot))
  are_free and changed.stage == :open and not changed.left.is_empty()
}

fn Model.confirm(edit self, age: Age, slot: Int) -> Bool {
  if not @offers[position(age, @offers.size)].left.has(slot) { return false }
  for edit each_offer in @offers {
    if each_offer.left.has(slot) { each_offer.lost_to_calls.push(slot) }
  }

  @use_up(slot)
  @close(age, :booked(slot))
}

fn Model.close(edit self, age: Age, stage: Stage) -> Bool {
  edit closed = @offers[position(age, @offers.size)]
  closed.left.clear()
  closed.is_marked = false
  replace(edit closed.stage, stage) == :open
}

fn Model.cancel(edit self, age: Age) -> Bool {
  at = position(age, @offers.size)
  :booked(slot) = @offers[at].stage else return false
  @offers[at].stage = :canceled(slot)
  for other in 0..@offers.size { @give_back(other, slot) }
  slot > @clock
}

// There are too few slots for an offer to be full.
fn Model.give_back(edit self, at: Int, slot: Int) {
  if @offers[at].stage != :open or not @offers[at].lost_to_calls.has(slot) { return }
  @offers[at].lost_to_calls.retain(it => it != slot)

  var next = copy self
  next.offers[at].left = in_order(@offers[at].left + [slot])
  for other in 0..@offers.size {
    may_miss = if other == at { 0 } else { @hours_missing(other) }
    if next.hours_missing(other) > may_miss { return }
  }

  self = next
}

fn Model.link(edit self, age: Age, change: LinkChange) -> Bool {
  edit linked = @offers[position(age, @offers.size)]
  had_link = replace(edit linked.has_link, change != :turn_off)
  match change {
    :make => linked.stage == :open
    :replace => had_link
    :turn_off => true
  }
}

fn Model.ask(edit self, age: Age) -> Bool {
  edit asking = @offers[position(age, @offers.size)]
  asking.is_marked = true
  asking.stage == :open
}

fn Model.post(edit self, slots: [Int]) -> Bool {
  @posted = in_order(@posted + slots)
  slots.all(slot => slot > @clock)
}

// Taking back an hour that isn't posted does nothing.
fn Model.take_back(edit self, slot: Int) -> Bool {
  if slot <= @clock or @is_booked(slot) or @offers.any(it => it.left == [slot]) { return false }
  @posted.retain(it => it != slot)
  @use_up(slot)
  true
}

fn Model.clear(edit self, slots: [Int]) -> Bool {
  unwanted = slots.filter(slot => @is_free(slot) and not @offers.any(it => it.left.has(slot)))
  @posted.retain(slot => not unwanted.has(slot))
  true
}

fn in_order(slots: [Int]) -> List<Int> { Set.of(slots).keys().sorted() }

// ## The server

// `clients` are in Person's order, and `ids` has the offers' ids in the model's. `codes` has
// the last link that each offer had, even if that's been turned off.
data Office { clients: List<TestClient>, ids: List<Text> = [], codes: Map<Text, Text> = Map() }

fn Office.code(self, id: Str) -> Text { @codes.get(id) else "" }

fn Office.id(self, age: Age) -> Text { @ids[position(age, @ids.size)] }

fn Office.send(edit self, person: Person, step: Step) {
  client = copy @clients[Int(person)]
  match step {
    :make(a, b, c) => @ids.push(offer(client, "Acme", [a, b, c]))
    :add(age, slot) => change_hours(client, @id(age), [slot], [])
    :drop(age, slot) => change_hours(client, @id(age), [], [slot])
    :swap(age, added, dropped) => change_hours(client, @id(age), [added], [dropped])
    :confirm(age, slot) => choose(client, @id(age), slot)
    :withdraw(age) => withdraw(client, @id(age))
    :cancel(age) => cancel(client, @id(age))
    :post(a, b) => _ = client.send(Server.hours.post(tuesday([a, b])))
    :take_back(slot) => take_back(client, slot)
    :clear(a, b, c) => _ = client.send(Server.hours.clear(tuesday([a, b, c])))
    :link(age, :turn_off) => client.send(Server.links.turn_off(@id(age)))
    :link(age, change) => {
      id = @id(age)
      client.send(if change is :make { Server.links.make(id) } else { Server.links.replace(id) })
      code = code_of(client, id) else panic("it has a link")
      if code != @code(id) { expect client.send(Server.by_link.offer(@code(id))) is none }
      expect change is :make or code != @code(id)
      @codes[id] = code
    }
    :book_by_link(age, slot) => client.send(Server.by_link.book(@code(@id(age)), march(2, slot)))
    :ask_by_link(age) => client.send(Server.by_link.ask_for_other_times(@code(@id(age))))
    :let_an_hour_pass => wait(1h)
  }
}

// Returns none if the step was accepted.
fn Office.refusal(edit self, person: Person, step: Step) -> calls.CallErrorKind? {
  @send(person, step) catch error { return error.kind }
  none
}

fn Office.expect_same_as(self, model: Model) {
  lee = @clients[Int(Person.lee)]
  var open = List<(Text, List<Hour>)>(), booked = List<(Hour, Text)>()
  for at, modeled in model.offers {
    if modeled.stage is :open { open.push((@ids[at], tuesday(modeled.left))) }
    if modeled.stage is :booked(slot) { booked.push((march(2, slot), @ids[at])) }
  }

  seen = lee.send(Server.overview.calendar())
  expect seen.posted.keys() == tuesday(model.posted)
  expect seen.offers.map(it => (copy it.id, seen.board.free_hours(it.id, seen.now))) == open
  expect seen.offers.map(it => it.wants_other_times)
    == model.offers.filter(it => it.stage is :open).map(it => it.is_marked)
  expect seen.calls.map(call => (call.hour, copy call.offer.id)) == booked.sorted()
}

fn Office.expect_same_offer(self, model: Model, at: Int) {
  modeled = model.offers[at]
  detail = @clients[Int(modeled.owner)].send(Server.overview.offer(@ids[at]))
  expect detail.negotiator.lower_ascii() == modeled.owner.name
  expect detail.offered == tuesday(modeled.offered)
  expect detail.status == match modeled.stage {
    :open => Status.open
    :booked(slot) => :booked(march(2, slot))
    :withdrawn => :withdrawn
    :canceled(slot) => :canceled(march(2, slot))
  }

  shown = anonymous().send(Server.by_link.offer(@code(@ids[at])))
  expect (shown is not none) == modeled.has_link
  if shown is some(linked) {
    expect linked.status == detail.status and linked.negotiator == detail.negotiator
    expect linked.free == tuesday(modeled.left) and linked.has_asked == modeled.is_marked
  }
}

// ## The two together

// Picks one of those who may take a step.
type Taker = Int where 0 <= it <= 2

// Everyone who may not take a step tries it first. Returns the steps that were then refused.
fn compare(steps: [(Taker, Step)]) -> List<Step> {
  Team { lee, ann, bo } = set_up_team()
  var office = Office { clients: [ann, bo, lee, signed_in("admin")] }
  var model = Model {}, refused = List<Step>()
  wait(23h)
  for (taker, step) in steps {
    if step.age() is not none and model.offers.is_empty() { continue }

    allowed = model.who_may(step)
    for other in Person.all {
      if step is :let_an_hour_pass or allowed.has(other) { continue }
      expect office.refusal(other, step) == :forbidden
    }

    person = allowed[taker % allowed.size]
    if model.after(person, step) is some(next) {
      expect office.refusal(person, step) is none
      model = next
    } else {
      expect office.refusal(person, step)
        == if model.lacks_link_for(step) { :not_found } else { :invalid }
      refused.push(step)
    }

    office.expect_same_as(model)
    if step.age() is some(age) {
      office.expect_same_offer(model, position(age, model.offers.size))
    }
  }

  kill()
  start([])
  office.expect_same_as(model)
  for at in 0..model.offers.size { office.expect_same_offer(model, at) }
  refused
}

test "the server allows just what the spec does" (steps: [(Taker, Step); 75]) with scenarios {
  set_time_limit(5m)
  play(() => { _ = compare(steps) })
}

// Generated steps seldom line up like this.
test "the server and the model agree as one hour is booked, canceled, cleared and booked again"
    with scenarios {
  play(() => {
    refused = compare([
      (0, :make(9, 10, 11)),
      (1, :make(9, 10, 12)),
      (0, :confirm(1, 9)),
      (0, :confirm(0, 9)),
      (0, :take_back(9)),
      (0, :clear(9, 10, 11)),
      (1, :cancel(1)),
      (0, :cancel(1)),
      (0, :clear(9, 9, 15)),
      (0, :drop(0, 9)),
      (0, :clear(9, 9, 15)),
      (0, :add(0, 9)),
      (0, :post(9, 10)),
      (0, :confirm(0, 9)),
      (0, :swap(0, 9, 12)),
      (1, :confirm(0, 9)),
      (0, :let_an_hour_pass),
      (0, :cancel(0)),
    ])

    expect refused
      == [:confirm(0, 9), :take_back(9), :cancel(1), :add(0, 9), :confirm(0, 9), :cancel(0)]
  })
}

test "the server and the model agree about an offer that the clock has left short" with scenarios {
  play(() => {
    refused = compare([
      (0, :make(9, 10, 10)),
      (1, :make(10, 11, 12)),
      (0, :let_an_hour_pass),
      (0, :take_back(10)),
      (1, :make(10, 13, 14)),
      (0, :swap(1, 11, 10)),
      (0, :confirm(0, 10)),
      (0, :confirm(1, 10)),
      (0, :add(1, 11)),
    ])

    expect refused == [:take_back(10), :make(10, 13, 14), :swap(1, 11, 10), :confirm(1, 10)]
  })
}

test "the server and the model agree about an hour that only one offer can have back"
    with scenarios {
  play(() => {
    refused = compare([
      (0, :make(9, 10, 11)),
      (1, :make(9, 10, 11)),
      (2, :make(9, 11, 12)),
      (0, :confirm(0, 11)),
      (0, :let_an_hour_pass),
      (0, :swap(1, 13, 10)),
      (0, :let_an_hour_pass),
      (1, :cancel(0)),  // The first offer has no other hour, so it can't share this one.
      (0, :confirm(1, 11)),
      (0, :confirm(2, 11)),
      (0, :cancel(2)),  // The second offer didn't lose it to this call.
      (0, :confirm(1, 11)),
    ])

    expect refused == [:confirm(1, 11), :confirm(1, 11)]
  })
}

test "the server and the model agree as a link is made, used, turned off and replaced"
    with scenarios {
  play(() => {
    refused = compare([
      (0, :make(9, 10, 11)),
      (0, :ask_by_link(0)),
      (0, :link(0, :make)),
      (0, :ask_by_link(0)),
      (0, :add(0, 9)),
      (0, :link(0, :turn_off)),
      (0, :book_by_link(0, 9)),
      (1, :link(0, :make)),
      (0, :swap(0, 12, 11)),
      (1, :make(9, 10, 10)),
      (1, :ask_by_link(1)),
      (0, :confirm(0, 9)),
      (0, :cancel(0)),
      (0, :drop(1, 9)),
      (1, :book_by_link(1, 9)),
      (0, :add(1, 9)),
      (2, :book_by_link(1, 9)),
      (0, :link(1, :replace)),
      (0, :link(1, :make)),
    ])

    expect refused == [:ask_by_link(0), :book_by_link(0, 9), :book_by_link(1, 9), :link(1, :make)]
  })
}
