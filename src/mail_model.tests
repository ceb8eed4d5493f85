// Has a whole office take generated steps, and works out the mail that each one calls for. It goes
// by how the offers and the people differ afterward, and not by which mutation was called, so it
// expects no mail of a step that's refused. It shares no code with the server's mail.
import server/scenarios { TestClient, wait }
import ../share/calendar { Calendar }
import ../share/hour { Hour }
import ./account { address_of, signed_in }
import ./by_link
import ./history { ListedOffer }
import ./hours
import ./mailbox { Mail, mail_from }
import ./main { play }
import ./outcomes
import ./overview
import ./people { Person, id_of, invited }
import ./roles { Role }
import ./team {
  Team, cancel, change_hours, link_for, march, offer, set_up_team, take_back, tuesday, withdraw,
}

with scenarios

// At first Ann and Bo are negotiators, Lee and Pat are lawyers, and Al is a second admin.
type Name = ann | bo | lee | pat | al | admin
type Slot = Int where 9 <= it <= 15  // An hour of Tuesday.
type Pick = Int where 0 <= it <= 5   // Chooses among the offers, hours or people that suit a step.

type Step =
  | make(Slot, Slot, Slot)
  | add(Pick, Slot)
  | confirm(Pick, Pick)
  | book_by_link(Pick, Pick)
  | ask_by_link(Pick)
  | withdraw(Pick)
  | cancel(Pick)
  | post(Slot)
  | take_back(Slot)
  | clear(Slot)
  | set_role(Name, Role)
  | set_disabled(Name, Bool)
  | let_an_hour_pass

// ## The mail that's due

// All that the first admin can see. Nobody changes that account.
data Seen { people: List<Person>, offers: List<ListedOffer>, calendar: Calendar }

fn Seen.person(self, name: Str) -> Person {
  @people.first_where(it => it.name.equals_no_case_ascii(name)) else panic("nobody has that name")
}

fn Seen.free_hours(self, id: Str) -> List<Hour> { @calendar.board.free_hours(id, @calendar.now) }
fn Seen.is_short(self, id: Str) -> Bool { @calendar.board.spare(id, @calendar.now) < 0 }

fn Seen.has_call_to_come(self, listed: ListedOffer) -> Bool {
  listed.stage is :booked and listed.call is some(hour) and hour > @calendar.now
}

type Event =
  | booked
  | canceled
  | withdrawn
  | fell_short
  | lost_an_hour
  | ran_out
  | offer_left_behind
  | call_left_behind
  | asked
  | got_an_hour_back

table subject(event: Event, is_stand_in: Bool) -> Str {
  :booked            | false => "A contract call has been booked"
  :canceled          | false => "A contract call has been canceled"
  :withdrawn         | false => "Your offer has been withdrawn"
  :fell_short        | false => "Your offer needs another hour"
  :lost_an_hour      | false => "An hour in your offer has been taken back"
  :ran_out           | false => "Your offer has no hours left"
  :booked            | true  => "A contract call has been booked for a disabled colleague's offer"
  :canceled          | true  => "A contract call has been canceled for a disabled colleague's offer"
  :withdrawn         | true  => "A disabled colleague's offer has been withdrawn"
  :fell_short        | true  => "A disabled colleague's offer needs another hour"
  :lost_an_hour      | true  => "An hour in a disabled colleague's offer has been taken back"
  :ran_out           | true  => "A disabled colleague's offer has no hours left"
  :offer_left_behind | _     => "A disabled colleague's offer is still open"
  :call_left_behind  | _     => "A disabled colleague's call is still booked"
  :asked             | false => "Your customer needs other times"
  :asked             | true  => "The customer of a disabled colleague's offer needs other times"
  :got_an_hour_back  | false => "An hour is back in your offer"
  :got_an_hour_back  | true  => "An hour is back in a disabled colleague's offer"
}

fn what_befell(listed: ListedOffer, before: Seen, after: Seen) -> Event? {
  was = try before.offers.first_where(it => it.id == listed.id)

  // Whatever a customer is still waiting for.
  if after.person(listed.negotiator).is_disabled
      and not before.person(listed.negotiator).is_disabled {
    if listed.stage is :open { return :offer_left_behind }
    if after.has_call_to_come(listed) { return :call_left_behind }
  }

  match (was.stage, listed.stage) {
    (:open, :booked) => return :booked
    (:booked, :canceled) => return :canceled
    (:open, :withdrawn) => return :withdrawn
    (:open, :open) => {}
    else => return none
  }

  if listed.wants_other_times and not was.wants_other_times { return :asked }

  had = before.free_hours(listed.id)
  if had.any(hour => not after.calendar.posted.has(hour)) { return :lost_an_hour }
  if after.free_hours(listed.id).any(hour => before.calendar.call_at(hour) is not none) {
    return :got_an_hour_back
  }

  // Whatever took them, unless it was the clock.
  had_some_to_come = had.any(hour => hour > after.calendar.now)
  if had_some_to_come and after.free_hours(listed.id).is_empty() { return :ran_out }
  if after.is_short(listed.id) and not before.is_short(listed.id) { return :fell_short }
  none
}

fn mail_due(before: Seen, after: Seen, actor: Str, posters: Map<Hour, Text>) -> List<Mail> {
  has_lawyer =
    after.people.any(it => it.role is :lawyer and not it.is_disabled and not it.is_invited)
  var due = List<Mail>()
  for listed in after.offers {
    event = what_befell(listed, before, after) else continue
    for person in after.people {
      name = person.name.lower_ascii()
      if person.is_disabled or person.is_invited { continue }
      if name == actor and event is not :offer_left_behind | :call_left_behind { continue }

      is_stand_in = person.role is :admin and after.person(listed.negotiator).is_disabled
      is_at_call = event is :booked | :canceled
        and listed.call is some(hour)
        and (person.role is :lawyer
          or (person.role is :admin and (posters.get(hour) == name or not has_lawyer)))
      if person.name == listed.negotiator or is_stand_in or is_at_call {
        due.push((name, subject(event, is_stand_in), listed.id))
      }
    }
  }

  due.sorted()
}

// ## The office

// `clients` are in Name's order.
data Office { clients: List<TestClient> }

fn Office.look(self) -> Seen {
  admin = @clients[Int(Name.admin)]
  Seen {
    people: admin.send(Server.people.list()),
    offers: admin.send(Server.history.list()),
    calendar: admin.send(Server.overview.calendar()),
  }
}

fn Office.link_to(self, id: Str) -> Text { link_for(@clients[Int(Name.admin)], id) }

fn pick<T: Copy>(choices: [T], choice: Pick) -> T? {
  if choices.is_empty() { none } else { choices[choice % choices.size] }
}

fn Seen.offer_for(self, step: Step) -> ListedOffer? {
  match step {
    :add(choice, _)
      | :confirm(choice, _)
      | :withdraw(choice)
      | :book_by_link(choice, _)
      | :ask_by_link(choice) => pick(@offers.filter(it => it.stage is :open), choice)
    :cancel(choice) => pick(@offers.filter(it => it.stage is :booked), choice)
    else => none
  }
}

// Those who have a chance of taking this step. The server still refuses many of them.
fn Seen.takers(self, step: Step) -> List<Name> {
  Name.all.filter(name => {
    person = @person(name.name)
    is_owner = @offer_for(step)?.negotiator == person.name
    not person.is_disabled and match step {
      :make(_, _, _) => person.role is not :lawyer
      :add(_, _) | :confirm(_, _) | :withdraw(_) | :set_role(_, _) =>
        is_owner or person.role is :admin
      :book_by_link(_, _) | :ask_by_link(_) => true  // The customer is using their browser.
      else => is_owner or person.role is not :negotiator
    }
  })
}

fn Office.send(edit self, taker: Name, step: Step, seen: Seen) {
  client = copy @clients[Int(taker)]
  id = seen.offer_for(step)?.id else "missing"
  match step {
    :make(a, b, c) => _ = offer(client, "Acme", [a, b, c])
    :add(_, slot) => change_hours(client, id, [slot], [])
    :confirm(_, choice) =>
      client.send(Server.outcomes.confirm(id, pick(seen.free_hours(id), choice) else march(2, 9)))
    :book_by_link(_, choice) => client.send(
      Server.by_link.book(@link_to(id), pick(seen.free_hours(id), choice) else march(2, 9))
    )
    :ask_by_link(_) => client.send(Server.by_link.ask_for_other_times(@link_to(id)))
    :withdraw(_) => withdraw(client, id)
    :cancel(_) => cancel(client, id)
    :post(slot) => _ = client.send(Server.hours.post(tuesday([slot])))
    :take_back(slot) => take_back(client, slot)
    :clear(slot) => _ = client.send(Server.hours.clear(tuesday([slot])))
    :set_role(:admin, _) | :set_disabled(:admin, _) => {}
    :set_role(name, role) => client.send(Server.people.set_role(seen.person(name.name).id, role))
    :set_disabled(name, is_disabled) => {
      person = seen.person(name.name)
      client.send(Server.people.set_disabled(person.id, is_disabled))
      if person.is_disabled and not is_disabled { @clients[Int(name)] = signed_in(name.name) }
    }
    :let_an_hour_pass => wait(1h)
  }
}

// Returns the steps that were refused.
fn compare(steps: [(Pick, Step)]) -> List<Step> {
  Team { lee, ann, bo } = set_up_team()
  admin = signed_in("admin")
  var office = Office {
    clients: [ann, bo, lee, invited("Pat", :lawyer).0, invited("Al", :admin).0, admin],
  }

  admin.send(Server.people.invite("Kim", address_of("Kim"), :lawyer))
  admin.send(Server.people.invite("Max", address_of("Max"), :admin))
  wait(23h)

  var before = office.look(), refused = List<Step>()
  var posters = Map.of(before.calendar.free_hours(), hour => (hour, Text("lee")))
  for (choice, step) in steps {
    taker = pick(before.takers(step), choice) else panic("the first admin can take any step")
    sent = mail_from(() => office.send(taker, step, before) catch _ { refused.push(step) })
    after = office.look()
    for hour in after.calendar.posted {
      if not before.calendar.posted.has(hour) { posters[hour] = taker.name }
    }

    is_nobodys = step is :let_an_hour_pass | :book_by_link(_, _) | :ask_by_link(_)
    actor = if is_nobodys { "" } else { taker.name }
    expect sent == mail_due(before, after, actor, posters)
    to_mark = after.offers.filter(
      it => after.has_call_to_come(it) and after.person(it.negotiator).is_disabled
    )
    expect admin.send(Server.overview.left_behind()).coming_calls
      == Set.of(to_mark.map(it => copy it.id))
    before = after
  }

  refused
}

// Most steps would be refused, or concern nobody, without some offers to begin with. These are
// Ann's, Bo's and Al's, and Ann's is short after an hour.
const first_offers: List<(Pick, Step)> = [
  (0, :make(9, 10, 10)), (1, :make(10, 11, 12)), (2, :make(13, 14, 14)),
]

test "each step mails just those who should hear of it, once each" (steps: [(Pick, Step); 35]) {
  set_time_limit(5m)
  play(() => { _ = compare(first_offers + steps) })
}

// Generated steps seldom line up like this.
test "each kind of mail goes to the right people, whoever causes it and whatever Ann has become" {
  set_time_limit(5m)
  play(() => {
    taker: Pick = each(0..4)
    change: Step =
      each(Step.set_role(:ann, :lawyer), :set_role(:ann, :admin), :set_disabled(:ann, true))
    story: List<(Pick, Step)> = [
      (taker, :post(15)),
      (0, :make(15, 15, 15)),
      (0, :add(0, 11)),
      (0, change),
      (taker, :take_back(11)),
      (taker, :take_back(9)),
      (taker, :ask_by_link(0)),
      (0, :let_an_hour_pass),
      (taker, :confirm(1, 0)),  // Bo's customer takes the last hour of Ann's first offer.
      (taker, :cancel(0)),
      (taker, :confirm(2, 0)),
      (taker, :cancel(0)),
      (taker, :withdraw(0)),
    ]

    expect compare(first_offers + story) == [:take_back(9)]
  })
}

test "a call's mail goes to the right people, however the lawyers have gone and whoever causes it" {
  set_time_limit(5m)
  play(() => {
    taker: Pick = each(0..3)
    change: Step =
      each(Step.set_disabled(:pat, true), :set_role(:pat, :negotiator), :set_role(:pat, :admin))
    story: List<(Pick, Step)> = [
      (2, :set_disabled(:lee, true)),
      (taker, :confirm(0, 0)),
      (1, change),
      (taker, :cancel(0)),
      (taker, :book_by_link(0, 0)),
      (0, :set_disabled(:bo, true)),
      (taker, :cancel(0)),
      (taker, :withdraw(0)),
    ]

    expect compare(first_offers + story).is_empty()
  })
}

test "each call that's still to come is mailed of once, whoever is disabled and whenever" {
  set_time_limit(5m)
  play(() => {
    leaver = each(Name.ann, :bo, :al)
    waiting: List<(Pick, Step)> = List.filled(each(0..3), (0, :let_an_hour_pass))
    booking: List<(Pick, Step)> = List.filled(3, (0, :confirm(0, 0)))
    story: List<(Pick, Step)> = [
      (3, :set_disabled(leaver, true)),
      (2, :set_disabled(leaver, true)),
      (2, :set_disabled(leaver, false)),
      (3, :set_disabled(leaver, true)),
    ]

    expect compare(first_offers + booking + waiting + story).is_empty()
  })
}
