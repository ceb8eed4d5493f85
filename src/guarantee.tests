// Compares the server with a plain model of the spec, which shares no code with it.
import server/scenarios { wait }
import ./hours
import ./main { play }
import ./offers
import ./outcomes
import ./team { Team, booked_calls, choose, march, offer, open_offers, set_up_team, tuesday }

type Slot = Int where 9 <= it <= 14
type Which = Int where 0 <= it <= 5

type Step =
  | make(Slot, Slot, Slot)
  | add(Which, Slot)
  | drop(Which, Slot)
  | confirm(Which, Slot)
  | withdraw(Which)
  | take_back(Slot)
  | let_an_hour_pass

// `open` has each open offer's free hours, with the oldest offer first.
data Model {
  free: List<Int> = [9, 10, 11, 12, 13, 14],
  open: List<List<Int>> = [],
  calls: Int = 0,
  clock: Int = 8,
}

fn Model.hours_missing(self, at: Int) -> Int {
  var rivals = 0
  for other, slots in @open {
    if other != at and slots.any(slot => @open[at].has(slot)) { rivals += 1 }
  }

  max(0, rivals + 1 - @open[at].size)
}

fn Model.use_up(edit self, slot: Int) {
  @free.retain(it => it != slot)
  for edit slots in @open { slots.retain(it => it != slot) }
}

// Returns none if the step should be refused.
fn Model.after(self, step: Step) -> Model? {
  var next = copy self
  match step {
    :make(a, b, c) => next.open.push(in_order([a, b, c]))
    :add(at, slot) => next.open[at] = in_order(@open[at] + [Int(slot)])
    :drop(at, slot) => next.open[at].retain(it => it != slot)
    :take_back(slot) => {
      if not @free.has(slot) or @open.any(slots => slots == [Int(slot)]) { return none }
      next.use_up(slot)
    }
    :confirm(at, slot) => {
      if not next.open.remove(at).has(slot) { return none }
      next.use_up(slot)
      next.calls += 1
      return next
    }
    :withdraw(at) => {
      _ = next.open.remove(at)
      return next
    }
    :let_an_hour_pass => {
      next.clock += 1
      next.use_up(@clock + 1)
      return next
    }
  }

  if step is :drop(at, _) and next.open[at].is_empty() { return none }
  for at, slots in next.open {
    missing_before = if at < @open.size { @hours_missing(at) } else { 0 }
    if next.hours_missing(at) > missing_before or not slots.all(slot => @free.has(slot)) {
      return none
    }
  }

  next
}

fn in_order(slots: [Int]) -> List<Int> { Set.of(slots).keys().sorted() }

// `ids` has the open offers' ids, in the model's order.
fn send_step(people: Team, edit ids: List<Text>, step: Step) {
  Team { lee, ann, .. } = people
  match step {
    :make(a, b, c) => ids.push(offer(ann, "Acme", [a, b, c]))
    :add(at, slot) => ann.send(Server.offers.change_hours(ids[at], tuesday([slot]), []))
    :drop(at, slot) => ann.send(Server.offers.change_hours(ids[at], [], tuesday([slot])))
    :confirm(at, slot) => choose(ann, ids[at], slot)
    :withdraw(at) => ann.send(Server.outcomes.withdraw(ids[at]))
    :take_back(slot) => lee.send(Server.hours.take_back(march(2, slot)))
    :let_an_hour_pass => wait(1h)
  }

  if step is :confirm(at, _) | :withdraw(at) { _ = ids.remove(at) }
}

test "the server allows just what the spec does" (steps: [Step; 40]) with scenarios {
  set_time_limit(5m)
  play(() => {
    people = set_up_team()
    var model = Model {}, ids = List<Text>()
    wait(23h)
    for step in steps {
      if step is :add(at, _) | :drop(at, _) | :confirm(at, _) | :withdraw(at) and at >= ids.size {
        continue
      }

      send_step(people, edit ids, step) catch refusal {
        expect refusal.kind is :invalid and model.after(step) is none
      }

      if model.after(step) is some(next) { model = next }
      expect open_offers(people.lee) == model.open
    }

    expect booked_calls(people.lee).size == model.calls
  })
}
