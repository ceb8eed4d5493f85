// What the server saves, and the rules that it follows. Rows are held in memory, and each change is
// synced to a log on disk before the reply is sent.
part state_rows, state_offer_rules, state_access_rules, state_invariants, state_proofs

import sha256 { sha256 }
import server/members
import server/private_rows { Private }
import server/saved_state { Checks, Tx }
import server/store
import ../share/board { Board, a_customer_keeps_a_choice }
import ../share/customer { CustomerName, Note }
import ../share/hour { Hour }
import ../share/left_behind { LeftBehind }
import ../share/status { Status }
import ./roles { Role }

pub type State {
  // By user id. Show these to others, and not email addresses.
  pub names: store.Table<Text, UserName> = store.Table(),

  // Who last sent each person's invitation, by user id. Older invitations have no row.
  pub inviters: store.Table<Text, Text> = store.Table(),

  pub hours: store.Table<Hour, Posting> = store.Table(),
  pub offers: store.Table<Text, Offer, store.InMemory, OfferIndexes> = store.Table(),
  pub customers: store.Table<Text, Private<SavedCustomer>> = store.Table(),  // by the offer's id
  pub links: store.Table<Text, Link, store.InMemory, LinkIndexes> = store.Table(),  // likewise

  // The guarantee is about all the open offers at once, so their hours are one value. It doesn't
  // grow with the years, since an offer leaves it when it's closed.
  pub board: Board = Board {},

  // By `Notice.aware_key`. Each mail has its own list, but that's out of date once another mail of
  // the same booking or canceling has been passed on. Only then is there a row here.
  pub aware: store.Table<(Text, Text), Aware> = store.Table(),

  // When the offers were last checked for having fallen short.
  pub warned_at: Moment = Moment.epoch(),
}

pub State is store.Tables

// For an id that came from the saved rows. One that a request gave goes to `access.offer`.
pub fn State.offer_with(self, id: Str) -> Offer {
  @offers.get(id) else panic("an offer is never removed")
}

// The offer whose call is at this hour, and its id.
pub fn State.booking_at(self, hour: Hour) -> (Text, Offer)? {
  claim (result is none) == (not @is_booked(hour))
  claim if result is some((id, _)) { @has_call(id, hour) }

  @offers.find(it => it.booked_hour, hour)
}

// What these people leave behind if they're disabled.
pub fn State.left_behind_by(self, user_ids: Set<Text>, now: Moment) -> LeftBehind {
  var left = LeftBehind {}
  for id, _ in @board.offers {
    if user_ids.has(@offer_with(id).negotiator_id) { left.open_offers.add(id) }
  }

  for user_id in user_ids {
    calls = @offers.all_by(it => it.negotiators_call).under(user_id)
    left.coming_calls.extend(calls.after((user_id, now)).keys())
  }

  left
}

fn State.is_available(self, hour: Hour) -> Bool {
  claim result == (@hours.row(hour) is not none and not @is_booked(hour))

  @hours.has(hour) and @booking_at(hour) is none
}

pub fn State.offered_and_not_dropped(self, id: Str, hour: Hour) -> Bool {
  @offers.get(id) is some(offer) and offer.offered.has(hour)
}

pub const database = saved_state.Database<State>.new()

// Users sign in with an email address that they've shown is theirs. Their session is in a cookie.
pub const store_options: saved_state.Options = saved_state.Options {
  members: members.Options {
    token_transport: :cookie,
    names: :confirmed_emails,
    // Admins can demote or disable each other, so that one who leaves can be removed.
    top_role: Role.admin.rank(),
  },
}

pub State is saved_state.Stored {
  keeps_members = true
  keeps_jobs = true
  staff_role = Role.lawyer.rank()  // The lowest rank for an export that takes `Staff`.

  // This runs after every change, whichever mutation, job or sign-up made it. If a rule is broken,
  // nothing is saved.
  fn rules(before: State, after: State, edit tx: Tx) {
    // This comes before any guard, so it shows that no change ever needs one to stop it.
    if not tx.skips_proof {
      proved require if before.is_valid() { after.is_valid() }
    }

    // A new table won't compile until it's listed here, so that its rules aren't forgotten.
    State {
      names: _,
      inviters: _,
      hours: _,
      offers: _,
      customers: _,
      links: _,
      board: _,
      aware: _,
      warned_at: _,
    } = after

    // An offer's life, in state_offer_rules.stet.
    no_offer_is_left_short(before, after, edit tx)
    a_call_is_at_a_free_hour(before, after, edit tx)
    an_offer_ends_once(before, after, edit tx)
    a_booking_records_who_lost_its_hour(before, after, edit tx)
    a_link_is_made_for_an_open_offer(before, after, edit tx)
    an_offer_wants_other_times_until_it_gets_one(before, after, edit tx)

    // Who may act, in state_access_rules.stet.
    only_staff_change_the_posted_hours(before, after, edit tx)
    an_offer_stays_in_its_makers_name(before, after, edit tx)
    only_its_negotiator_changes_an_offer(before, after, edit tx)
    only_its_negotiator_changes_its_customer(before, after, edit tx)
    only_its_negotiator_chooses_its_hours(before, after, edit tx)
    only_its_negotiator_changes_its_link(before, after, edit tx)
    an_invitation_is_in_its_senders_name(before, after, edit tx)
    only_staff_name_someone_else(before, after, edit tx)
  }

  // These are in state_invariants.stet. They run after every change too, and also at a start, on
  // the rows that another release saved.
  fn invariants(before: State, after: State, edit checks: Checks) {
    a_server_starts_on_valid_rows(before, after, edit checks)
    proved require if before.is_valid() and checks.have_passed() { after.is_valid() }

    the_board_has_only_real_choices(after, edit checks)
    each_offer_has_its_place(before, after, edit checks)
    a_calls_hour_stays_posted(before, after, edit checks)
    a_customer_belongs_to_its_negotiator(before, after, edit checks)
  }
}
