// What the server saves, and the rules that it follows. Rows are held in memory, and each change is
// synced to a log on disk before the reply is sent.
part state_rows, state_proofs

import sha256 { sha256 }
import server/members
import server/private_rows { Private }
import server/saved_state
import server/store
import ../share/board { Board, a_customer_keeps_a_choice }
import ../share/customer { CustomerName, Note }
import ../share/hour { Hour }
import ../share/left_behind { LeftBehind }
import ../share/status { Status }
import ./roles { Role }

pub type State {
  // By user id. Show these to others, and not email addresses.
  pub names: store.Table<Text, UserName> = store.Table(),

  // Who last sent each person's invitation, by user id. Older invitations have no row.
  pub inviters: store.Table<Text, Text> = store.Table(),

  pub hours: store.Table<Hour, Posting> = store.Table(),
  pub offers: store.Table<Text, Offer, store.InMemory, OfferIndexes> = store.Table(),
  pub customers: store.Table<Text, Private<SavedCustomer>> = store.Table(),  // by the offer's id
  pub links: store.Table<Text, Link, store.InMemory, LinkIndexes> = store.Table(),  // likewise

  // The guarantee is about all the open offers at once, so their hours are one value. It doesn't
  // grow with the years, since an offer leaves it when it's closed.
  pub board: Board = Board {},

  // By `Notice.aware_key`. Each mail has its own list, but that's out of date once another mail of
  // the same booking or canceling has been passed on. Only then is there a row here.
  pub aware: store.Table<(Text, Text), Aware> = store.Table(),

  // When the offers were last checked for having fallen short.
  pub warned_at: Moment = Moment.epoch(),
}

pub State is store.Tables

// The offer whose call is at this hour, and its id.
pub fn State.booking_at(self, hour: Hour) -> (Text, Offer)? {
  claim (result is none) == (not @is_booked(hour))
  claim if result is some((id, _)) { @has_call(id, hour) }

  @offers.find(it => it.booked_hour, hour)
}

// What these people leave behind if they're disabled.
pub fn State.left_behind_by(self, user_ids: Set<Text>, now: Moment) -> LeftBehind {
  var left = LeftBehind {}
  for id, _ in @board.offers {
    offer = @offers.get(id) else panic("an offer is never removed")
    if user_ids.has(offer.negotiator_id) { left.open_offers.add(id) }
  }

  for user_id in user_ids {
    calls = @offers.all_by(it => it.negotiators_call).under(user_id)
    left.coming_calls.extend(calls.after((user_id, now)).keys())
  }

  left
}

fn State.is_available(self, hour: Hour) -> Bool {
  claim result == (@hours.row(hour) is not none and not @is_booked(hour))

  @hours.has(hour) and @booking_at(hour) is none
}

pub fn State.was_offered(self, id: Str, hour: Hour) -> Bool {
  @offers.get(id) is some(offer) and offer.offered.has(hour)
}

pub const database = saved_state.Database<State>.new()

// Users sign in with an email address that they've shown is theirs. Their session is in a cookie.
pub const store_options: saved_state.Options = saved_state.Options {
  members: members.Options {
    token_transport: :cookie,
    names: :confirmed_emails,
    // So that an admin who leaves can be removed by another. Any admin can then demote or disable
    // the rest, so say that in your README.
    top_role: Role.admin.rank(),
  },
}

pub State is saved_state.Stored {
  keeps_members = true
  keeps_jobs = true
  staff_role = Role.lawyer.rank()  // The lowest rank for an export that takes `Staff`.

  // This runs after every change, whichever mutation, job or sign-up made it. If a rule is broken,
  // nothing is saved.
  fn rules(before: State, after: State, edit tx: saved_state.Tx) {
    // This comes before any guard, so it shows that no change ever needs one to stop it.
    if not tx.skips_proof {
      proved require if before.is_valid() { after.is_valid() }
    }

    State { names, inviters, hours, offers, customers, links, board, aware: _, warned_at: _ } =
      after
    is_staff = tx.role >= Role.lawyer.rank()
    is_admin = tx.role >= Role.admin.rank()

    only_own_name = names.all_changes(before.names, (member_id, _, _) => member_id == tx.user_id)
    tx.guard_rule("only staff can set someone else's name", only_own_name or is_staff)

    names_senders = inviters.all_changes(before.inviters, (member_id, _, sender_id) => {
      sender_id == tx.user_id or (sender_id is none and tx.members.get(member_id) is none)
    })

    tx.guard_rule("an invitation is in its sender's name until it's withdrawn", names_senders)

    has_same_hours = hours.all_changes(before.hours, (_, _, _) => false)
    kept_hours =
      tx.keeps_rule("only staff post hours or take them back", has_same_hours or is_staff)
    proved require kept_hours

    kept_guarantee = tx.keeps_rule(
      "no change leaves an offer short, and a short one gets no shorter and no new hour",
      board.hurts_nobody(before.board, tx.now),
    )
    proved require kept_guarantee

    in_own_name = offers.all_changes(before.offers, (_, old_offer, new_offer) => {
      new_offer?.negotiator_id == (old_offer?.negotiator_id else tx.user_id)
    })

    kept_names =
      tx.keeps_rule("nobody makes an offer in someone else's name, or takes one over", in_own_name)
    proved require kept_names

    // A rule can't see the request, so by_link.stet claims that its caller had the link.
    only_own_offers = offers.all_changes(before.offers, (id, old_offer, new_offer) => {
      offer = old_offer else return true
      offer.negotiator_id == tx.user_id
        or (is_staff and offer.is_just_canceled_in(new_offer))
        or (before.links.has(id) and offer.is_customers_doing(new_offer))
    })

    kept_offers = tx.keeps_rule(
      "only its negotiator or an admin changes an offer, but for its link or the lawyer's canceling",
      only_own_offers or is_admin,
    )
    proved require kept_offers

    only_own_customers = customers.all_changes(before.customers, (id, _, _) => {
      offers.get(id)?.negotiator_id == tx.user_id
    })

    kept_customers = tx.keeps_rule(
      "only its negotiator or an admin changes an offer's customer",
      only_own_customers or is_admin,
    )
    proved require kept_customers

    only_own_links =
      links.all_changes(before.links, (id, _, _) => { offers.get(id)?.negotiator_id == tx.user_id })

    kept_links = tx.keeps_rule(
      "only its negotiator or an admin makes, replaces or turns off an offer's link",
      only_own_links or is_admin,
    )
    proved require kept_links

    made_while_open = links.all_changes(before.links, (id, old_link, _) => {
      old_link is not none or offers.get(id)?.status == :open
    })

    kept_open = tx.keeps_rule("a link is only made for an open offer", made_while_open)
    proved require kept_open

    marks_last = offers.all_changes(before.offers, (id, old_offer, new_offer) => {
      if old_offer?.status != :open { return true }
      offer = new_offer else return true
      if offer.status != :open { return not offer.wants_other_times }
      offer.wants_other_times
        or old_offer?.wants_other_times != true
        or board.gives_new_hour(id, before.board, tx.now)
    })

    kept_marks = tx.keeps_rule(
      "an offer stops wanting other times when it ends, and otherwise only by gaining an hour",
      marks_last,
    )
    proved require kept_marks

    names_losers = offers.all_changes(before.offers, (id, old_offer, new_offer) => {
      offer = new_offer else return true
      if old_offer?.status == :open and offer.status is :booked(hour) {
        return offer.taken_from.all(other => other != id and before.board.holds(other, hour))
      }

      offer.taken_from == (old_offer?.taken_from else [])
    })

    kept_losers = tx.keeps_rule(
      "an offer is only recorded as losing an hour to a call if it had that hour at the booking",
      names_losers,
    )
    proved require kept_losers

    kept_held = tx.keeps_rule(
      "only its negotiator or an admin chooses an offer's hours, but for one that a call gives back",
      after.leaves_others_hours(before, tx.user_id) or is_admin,
    )
    proved require kept_held

    moves_forward = offers.all_changes(before.offers, (id, old_offer, new_offer) => {
      match (old_offer?.status, new_offer?.status) {
        (none, some(:open)) | (some(:open), some(:withdrawn)) => true
        (some(:open), some(:booked(hour))) => hour > tx.now and before.board.holds(id, hour)
        (some(:booked(hour)), some(:canceled(freed))) => freed == hour and hour > tx.now
        (old_status, new_status) => old_status == new_status
      }
    })

    kept_order = tx.keeps_rule(
      "an offer ends once, and is only booked at a free hour of its own",
      moves_forward,
    )
    proved require kept_order

    // The rule above takes the board's word for an hour. This one asks the rows themselves.
    books_free_hours = offers.all_changes(before.offers, (id, old_offer, new_offer) => {
      some(:booked(hour)) = new_offer?.status else return true
      old_offer?.status == :booked(hour)
        or (before.is_available(hour) and before.was_offered(id, hour))
    })

    tx.guard_rule(
      "a new call's hour was posted, had no call, and was offered to its customer",
      books_free_hours,
    )
    if not tx.skips_proof {
      proved require if before.is_valid() { books_free_hours }
    }
  }

  fn invariants(before: State, after: State, edit checks: saved_state.Checks) {
    State { hours, offers, customers, .. } = after

    // A start has no rows before it, so a server only starts on valid ones, whoever saved them.
    if before.offers.size() == 0 and not after.has_valid_rows() {
      checks.guard_rule("the saved rows are valid", false)
    }

    proved require if before.is_valid() and checks.have_passed() { after.is_valid() }

    // These three check the same of each change, without reading the offers that ended long ago.
    checks.guard_rule(
      "the board has only open offers, whose hours were offered, are posted and aren't booked",
      after.has_sound_board(),
    )

    have_places = offers.all_changes(before.offers, (id, _, _) => after.has_its_place(id))
      and before.board.offers.all((id, _) => after.has_its_place(id))
    checks.guard_rule(
      "an open offer is on the board, and a call has an offered and posted hour to itself",
      have_places,
    )

    keeps_booked_hours = hours.all_changes(before.hours, (hour, _, posting) => {
      posting is not none or after.booking_at(hour) is none
    })

    checks.guard_rule("an hour that has a call stays posted", keeps_booked_hours)

    // It's a customer's owner who may read them.
    owners_match = customers.all_changes(before.customers, (id, _, _) => after.owners_match(id))
      and offers.all_changes(before.offers, (id, old_offer, new_offer) => {
        old_offer?.negotiator_id == new_offer?.negotiator_id or after.owners_match(id)
      })

    kept_owners = checks.keeps_rule("an offer's customer belongs to its negotiator", owners_match)
    proved require kept_owners
  }
}

fn State.has_valid_rows(self) -> Bool {
  claim result == @is_valid()

  @has_sound_board() and @offers.all().keys().all(id => @has_its_place(id))
}

fn State.has_sound_board(self) -> Bool {
  @board.offers.all((id, held) => {
    offer = @offers.get(id) else return false
    offer.status == :open and held.all(hour => offer.offered.has(hour) and @is_available(hour))
  })
}

fn State.has_its_place(self, id: Str) -> Bool {
  match @offers.get(id)?.status {
    some(:open) => @board.offers.has(id)
    some(:booked(hour)) =>
      @was_offered(id, hour) and @hours.has(hour) and @has_no_call_but(id, hour)
    else => true
  }
}

// `booking_at` can't tell this, since it panics if an hour has two calls.
fn State.has_no_call_but(self, id: Str, hour: Hour) -> Bool {
  claim result == (every other: Text { other == id or not @has_call(other, hour) })

  @offers.all_with_key(it => it.booked_hour, hour).keys().all(other => other == id)
}

fn State.owners_match(self, id: Str) -> Bool {
  @customers.get(id)?.owner == @offers.get(id)?.negotiator_id
}

// Whether everyone else's offers have the hours that they had, apart from one that's now booked
// or taken back, one that comes back from a canceled call, and an offer that's now booked itself.
fn State.leaves_others_hours(self, before: State, user_id: Str) -> Bool {
  claim result == (every id: Text, hour: Hour {
    if before.board.offers.has(id)
        and @offers.row(id)?.negotiator_id != user_id
        and @offers.row(id)?.status is not some(:booked(_)) {
      @board.offers.has(id)
        and (@board.holds(id, hour) == before.board.holds(id, hour)
          or (before.board.holds(id, hour) and (@hours.row(hour) is none or @is_booked(hour)))
          or (@board.holds(id, hour) and @lost_to_canceled_call(id, hour, before)))
    }
  })

  before.board.offers.all((id, held) => {
    offer = @offers.get(id)
    if offer?.negotiator_id == user_id or offer?.status is some(:booked(_)) { return true }
    left = @board.offers.get(id) else return false
    left.all(hour => held.has(hour) or @may_get_back(id, hour, before))
      and held.all(hour => left.has(hour) or not @is_available(hour))
  })
}

// Whether this offer lost the hour to a call that has been canceled since `before`.
fn State.may_get_back(self, id: Str, hour: Hour, before: State) -> Bool {
  claim result == @lost_to_canceled_call(id, hour, before)

  before.offers.all_with_key(it => it.booked_hour, hour).keys().any(call_id => {
    before.offers.get(call_id) is some(call)
      and call.taken_from.has(id)
      and @offers.get(call_id)?.status == :canceled(hour)
  })
}

// Whether `edited` is this offer with its call canceled, and nothing else changed.
fn Offer.is_just_canceled_in(self, edited: Offer?) -> Bool {
  @status is :booked(hour)
    and edited == Offer { ..self, status: :canceled(hour), decided_by: edited?.decided_by }
}

// Whether `edited` is this offer once its customer has booked it or asked for other times, with
// nothing else changed.
fn Offer.is_customers_doing(self, edited: Offer?) -> Bool {
  offer = edited else return false
  @status == :open and match offer.status {
    :booked(hour) => offer == Offer {
      ..self,
      status: :booked(hour),
      decided_by: none,
      wants_other_times: false,
      taken_from: offer.taken_from,
    }
    else => offer == Offer { ..self, wants_other_times: true }
  }
}
