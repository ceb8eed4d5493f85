// The rules about an offer's life, which hold whoever acts. The numbers are those of NOTES.md.
part of state

// ## Rule 1, the guarantee

fn no_offer_is_left_short(before: State, after: State, edit tx: Tx) {
  kept = tx.keeps_rule(
    "no change leaves an offer short, and a short one gets no shorter and no new hour",
    after.board.hurts_nobody(before.board, tx.now),
  )
  proved require kept
}

// ## Rule 3, booking

// `an_offer_ends_once` takes the board's word for an hour. This asks the rows themselves.
fn a_call_is_at_a_free_hour(before: State, after: State, edit tx: Tx) {
  holds = after.books_only_free_hours(before)
  tx.guard_rule("a new call's hour was posted, had no call, and was offered to its customer", holds)
  if not tx.skips_proof {
    proved require if before.is_valid() { holds }
  }
}

fn State.books_only_free_hours(self, before: State) -> Bool {
  @offers.all_changes(before.offers, (id, old_offer, new_offer) => {
    some(:booked(hour)) = new_offer?.status else return true
    old_offer?.status == :booked(hour)
      or (before.is_available(hour) and before.offered_and_not_dropped(id, hour))
  })
}

// ## Rule 4, ending

fn an_offer_ends_once(before: State, after: State, edit tx: Tx) {
  kept = tx.keeps_rule(
    "an offer ends once, and is only booked at a free hour of its own",
    after.offers.all_changes(before.offers, (id, old_offer, new_offer) => {
      match (old_offer?.status, new_offer?.status) {
        (none, some(:open)) | (some(:open), some(:withdrawn)) => true
        (some(:open), some(:booked(hour))) => hour > tx.now and before.board.holds(id, hour)
        (some(:booked(hour)), some(:canceled(freed))) => freed == hour and hour > tx.now
        (old_status, new_status) => old_status == new_status
      }
    }),
  )
  proved require kept
}

// ## Rule 5, giving back

// `only_its_negotiator_chooses_its_hours` goes by this record to let an hour come back.
fn a_booking_records_who_lost_its_hour(before: State, after: State, edit tx: Tx) {
  kept = tx.keeps_rule(
    "an offer is only recorded as losing an hour to a call if it had that hour at the booking",
    after.offers.all_changes(before.offers, (id, old_offer, new_offer) => {
      offer = new_offer else return true
      if old_offer?.status == :open and offer.status is :booked(hour) {
        return offer.taken_from.all(other => other != id and before.board.holds(other, hour))
      }

      offer.taken_from == (old_offer?.taken_from else [])
    }),
  )
  proved require kept
}

// ## From "The customer's link"

fn a_link_is_made_for_an_open_offer(before: State, after: State, edit tx: Tx) {
  kept = tx.keeps_rule(
    "a link is only made for an open offer",
    after.links.all_changes(before.links, (id, old_link, _) => {
      old_link is not none or after.offers.get(id)?.status == :open
    }),
  )
  proved require kept
}

fn an_offer_wants_other_times_until_it_gets_one(before: State, after: State, edit tx: Tx) {
  kept = tx.keeps_rule(
    "an offer stops wanting other times when it ends, and otherwise only by gaining an hour",
    after.offers.all_changes(before.offers, (id, old_offer, new_offer) => {
      if old_offer?.status != :open { return true }
      offer = new_offer else return true
      if offer.status != :open { return not offer.wants_other_times }
      offer.wants_other_times
        or old_offer?.wants_other_times != true
        or after.board.gives_new_hour(id, before.board, tx.now)
    }),
  )
  proved require kept
}
