// Checks that the saved rows are valid, as state_proofs.stet defines that. The numbers are those of
// NOTES.md. Only the first reads every row. The others skip the offers that ended long ago.
part of state

// A start has no rows before it, so this covers those that any other release saved.
fn a_server_starts_on_valid_rows(before: State, after: State, edit checks: Checks) {
  if before.offers.size() == 0 and not after.has_valid_rows() {
    checks.guard_rule("the saved rows are valid", false)
  }
}

fn State.has_valid_rows(self) -> Bool {
  claim result == @is_valid()

  @has_sound_board() and @offers.all().keys().all(id => @has_its_place(id))
}

// ## Rules 2 and 3, the board and booking

fn the_board_has_only_real_choices(after: State, edit checks: Checks) {
  checks.guard_rule(
    "the board has only open offers, whose hours were offered, are posted and aren't booked",
    after.has_sound_board(),
  )
}

fn State.has_sound_board(self) -> Bool {
  @board.offers.all((id, held) => {
    offer = @offers.get(id) else return false
    offer.status == :open and held.all(hour => offer.offered.has(hour) and @is_available(hour))
  })
}

fn each_offer_has_its_place(before: State, after: State, edit checks: Checks) {
  checks.guard_rule(
    "an open offer is on the board, and a call has an offered and posted hour to itself",
    after.offers.all_changes(before.offers, (id, _, _) => after.has_its_place(id))
      and before.board.offers.all((id, _) => after.has_its_place(id)),
  )
}

fn State.has_its_place(self, id: Str) -> Bool {
  match @offers.get(id)?.status {
    some(:open) => @board.offers.has(id)
    some(:booked(hour)) =>
      @offered_and_not_dropped(id, hour) and @hours.has(hour) and @has_no_call_but(id, hour)
    else => true
  }
}

// `booking_at` can't tell this, since it panics if an hour has two calls.
fn State.has_no_call_but(self, id: Str, hour: Hour) -> Bool {
  claim result == (every other: Text { other == id or not @has_call(other, hour) })

  @offers.all_with_key(it => it.booked_hour, hour).keys().all(other => other == id)
}

fn a_calls_hour_stays_posted(before: State, after: State, edit checks: Checks) {
  checks.guard_rule(
    "an hour that has a call stays posted",
    after.hours.all_changes(before.hours, (hour, _, posting) => {
      posting is not none or after.booking_at(hour) is none
    }),
  )
}

// ## Rule 10, customers

// It's a customer's owner who may read them.
fn a_customer_belongs_to_its_negotiator(before: State, after: State, edit checks: Checks) {
  kept = checks.keeps_rule(
    "an offer's customer belongs to its negotiator",
    after.customers.all_changes(before.customers, (id, _, _) => after.owners_match(id))
      and after.offers.all_changes(before.offers, (id, old_offer, new_offer) => {
        old_offer?.negotiator_id == new_offer?.negotiator_id or after.owners_match(id)
      }),
  )
  proved require kept
}

fn State.owners_match(self, id: Str) -> Bool {
  @customers.get(id)?.owner == @offers.get(id)?.negotiator_id
}
