// The rules about who may act. The numbers are those of NOTES.md. access.stet refuses a request
// first, and these hold even if a mutation forgets to ask it. An admin may do whatever an offer's
// negotiator may, which the functions' names leave out.
part of state

fn is_by_staff(tx: Tx) -> Bool { tx.role >= Role.lawyer.rank() }
fn is_by_admin(tx: Tx) -> Bool { tx.role >= Role.admin.rank() }

// ## Rule 6, hours

fn only_staff_change_the_posted_hours(before: State, after: State, edit tx: Tx) {
  kept = tx.keeps_rule(
    "only staff post hours or take them back",
    is_by_staff(tx) or after.hours.all_changes(before.hours, (_, _, _) => false),
  )
  proved require kept
}

// ## Rule 7, offers

fn an_offer_stays_in_its_makers_name(before: State, after: State, edit tx: Tx) {
  kept = tx.keeps_rule(
    "nobody makes an offer in someone else's name, or takes one over",
    after.offers.all_changes(before.offers, (_, old_offer, new_offer) => {
      new_offer?.negotiator_id == (old_offer?.negotiator_id else tx.user_id)
    }),
  )
  proved require kept
}

// A rule can't see the request, so by_link.stet claims that its caller had the link.
fn only_its_negotiator_changes_an_offer(before: State, after: State, edit tx: Tx) {
  kept = tx.keeps_rule(
    "only its negotiator or an admin changes an offer, but for its link or the lawyer's canceling",
    is_by_admin(tx) or after.offers.all_changes(before.offers, (id, old_offer, new_offer) => {
      offer = old_offer else return true
      offer.negotiator_id == tx.user_id
        or (is_by_staff(tx) and offer.is_just_canceled_in(new_offer))
        or (before.links.has(id) and offer.is_customers_doing(new_offer))
    }),
  )
  proved require kept
}

// Whether `edited` is this offer with its call canceled, and nothing else changed.
fn Offer.is_just_canceled_in(self, edited: Offer?) -> Bool {
  @status is :booked(hour)
    and edited == Offer { ..self, status: :canceled(hour), decided_by: edited?.decided_by }
}

// Whether `edited` is this offer once its customer has booked it or asked for other times, with
// nothing else changed.
fn Offer.is_customers_doing(self, edited: Offer?) -> Bool {
  offer = edited else return false
  @status == :open and match offer.status {
    :booked(hour) => offer == Offer {
      ..self,
      status: :booked(hour),
      decided_by: none,
      wants_other_times: false,
      taken_from: offer.taken_from,
    }
    else => offer == Offer { ..self, wants_other_times: true }
  }
}

fn only_its_negotiator_changes_its_customer(before: State, after: State, edit tx: Tx) {
  kept = tx.keeps_rule(
    "only its negotiator or an admin changes an offer's customer",
    is_by_admin(tx) or after.customers.all_changes(before.customers, (id, _, _) => {
      after.offers.get(id)?.negotiator_id == tx.user_id
    }),
  )
  proved require kept
}

fn only_its_negotiator_chooses_its_hours(before: State, after: State, edit tx: Tx) {
  kept = tx.keeps_rule(
    "only its negotiator or an admin chooses an offer's hours, but for one that a call gives back",
    is_by_admin(tx) or after.leaves_others_hours(before, tx.user_id),
  )
  proved require kept
}

// Whether everyone else's offers have the hours that they had, apart from one that's now booked
// or taken back, one that comes back from a canceled call, and an offer that's now booked itself.
fn State.leaves_others_hours(self, before: State, user_id: Str) -> Bool {
  claim result == (every id: Text, hour: Hour {
    if before.board.offers.has(id)
        and @offers.row(id)?.negotiator_id != user_id
        and @offers.row(id)?.status is not some(:booked(_)) {
      @board.offers.has(id)
        and (@board.holds(id, hour) == before.board.holds(id, hour)
          or (before.board.holds(id, hour) and (@hours.row(hour) is none or @is_booked(hour)))
          or (@board.holds(id, hour) and @lost_to_canceled_call(id, hour, before)))
    }
  })

  before.board.offers.all((id, held) => {
    offer = @offers.get(id)
    if offer?.negotiator_id == user_id or offer?.status is some(:booked(_)) { return true }
    left = @board.offers.get(id) else return false
    left.all(hour => held.has(hour) or @may_get_back(id, hour, before))
      and held.all(hour => left.has(hour) or not @is_available(hour))
  })
}

// Whether this offer lost the hour to a call that has been canceled since `before`.
fn State.may_get_back(self, id: Str, hour: Hour, before: State) -> Bool {
  claim result == @lost_to_canceled_call(id, hour, before)

  before.offers.all_with_key(it => it.booked_hour, hour).keys().any(call_id => {
    before.offers.get(call_id) is some(call)
      and call.taken_from.has(id)
      and @offers.get(call_id)?.status == :canceled(hour)
  })
}

// ## Rule 8, links

fn only_its_negotiator_changes_its_link(before: State, after: State, edit tx: Tx) {
  kept = tx.keeps_rule(
    "only its negotiator or an admin makes, replaces or turns off an offer's link",
    is_by_admin(tx) or after.links.all_changes(before.links, (id, _, _) => {
      after.offers.get(id)?.negotiator_id == tx.user_id
    }),
  )
  proved require kept
}

// ## Rule 9, invitations

// people.stet goes by this record to end them. This rule and the next are checked, and not proved.
fn an_invitation_is_in_its_senders_name(before: State, after: State, edit tx: Tx) {
  tx.guard_rule(
    "an invitation is in its sender's name until it's withdrawn",
    after.inviters.all_changes(before.inviters, (member_id, _, sender_id) => {
      sender_id == tx.user_id or (sender_id is none and tx.members.get(member_id) is none)
    }),
  )
}

// Inviting someone sets their name.
fn only_staff_name_someone_else(before: State, after: State, edit tx: Tx) {
  tx.guard_rule(
    "only staff can set someone else's name",
    is_by_staff(tx)
      or after.names.all_changes(before.names, (member_id, _, _) => member_id == tx.user_id),
  )
}
