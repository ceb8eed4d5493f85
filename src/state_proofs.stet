// What's true of all the saved rows together. A new server starts out valid, and state.stet proves
// that every change keeps it so. These read the rows themselves, and not the index that the code
// uses.
part of state

pub spec fn State.has_call(self, id: Text, hour: Hour) -> Bool {
  @offers.row(id)?.status == :booked(hour)
}

pub spec fn State.is_booked(self, hour: Hour) -> Bool {
  any id: Text { @has_call(id, hour) }
}

pub spec fn State.lost_to_call(self, id: Text, call_id: Text) -> Bool {
  @offers.row(call_id) is some(call) and call.taken_from.has(id)
}

spec fn State.lost_to_canceled_call(self, id: Text, hour: Hour, before: State) -> Bool {
  any call_id: Text {
    before.has_call(call_id, hour)
      and before.lost_to_call(id, call_id)
      and @offers.row(call_id)?.status == :canceled(hour)
  }
}

pub spec fn State.is_link_to(self, id: Text, code: Str) -> Bool {
  @links.row(id)?.hash == sha256(code)
}

pub spec fn State.is_valid(self) -> Bool {
  @has_one_call_an_hour()
    and @calls_are_posted()
    and @board_is_available()
    and @board_has_open_offers()
    and @uses_only_offered_hours()
}

spec fn State.has_one_call_an_hour(self) -> Bool {
  every id: Text, other: Text, hour: Hour {
    if @has_call(id, hour) and @has_call(other, hour) { id == other }
  }
}

spec fn State.calls_are_posted(self) -> Bool {
  every id: Text, hour: Hour {
    if @has_call(id, hour) { @hours.row(hour) is not none }
  }
}

// The guarantee counts the board's hours, so this is what makes those really free.
spec fn State.board_is_available(self) -> Bool {
  every id: Text, hour: Hour {
    if @board.holds(id, hour) { @hours.row(hour) is not none and not @is_booked(hour) }
  }
}

// And this is why it misses no rival.
spec fn State.board_has_open_offers(self) -> Bool {
  every id: Text { @board.offers.has(id) == (@offers.row(id)?.status == :open) }
}

// An offer's screen lists its `offered`, so an hour that's outside that is no real choice.
spec fn State.uses_only_offered_hours(self) -> Bool {
  every id: Text, hour: Hour {
    if @board.holds(id, hour) or @has_call(id, hour) {
      @offers.row(id) is some(offer) and offer.offered.has(hour)
    }
  }
}

pub proof fn new_state_is_valid() { claim State {}.is_valid() }

// The harm that the guarantee is to prevent, in terms of the rows. After any change that keeps the
// rules, a customer whose offer is new or was covered still has an hour that they can really book.
pub proof fn a_customer_keeps_a_free_hour(before: State, after: State, id: Text, now: Moment) {
  require after.is_valid() and after.board.hurts_nobody(before.board, now)
  require after.offers.row(id)?.status == :open
  require not before.board.offers.has(id) or before.board.spare(id, now) >= 0
  claim any hour: Hour {
    hour > now
      and after.hours.row(hour) is not none
      and not after.is_booked(hour)
      and after.offered_and_not_dropped(id, hour)
      and after.board.holds(id, hour)
  }

  a_customer_keeps_a_choice(before.board, after.board, id, now)
}
