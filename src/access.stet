// Who may see and do what. Queries and mutations ask here, and don't test the user themselves.
import calls
import sha256 { sha256 }
import server/backend { User }
import server/private_rows
import ../share/customer { Customer }
import ./roles { Role }
import ./state { Link, Offer, State }

// The lawyer and the admins are the staff, who keep the calendar and see every offer.
pub fn is_staff(user: User) -> Bool { user.role >= Role.lawyer.rank() }

pub fn is_admin(user: User) -> Bool { user.role >= Role.admin.rank() }
pub fn may_make_offers(user: User) -> Bool { roles.with_rank(user.role) is :negotiator | :admin }

pub type OfferAction = read | change | cancel

// The first row that matches wins.
table offer_rules(role: Role, action: OfferAction, is_own: Bool) -> Bool {
  _       | _                | true => true
  :admin  | _                | _    => true
  :lawyer | :read or :cancel | _    => true
  _       | _                | _    => false
}

pub fn may(user: User, action: OfferAction, saved: Offer) -> Bool {
  offer_rules(roles.with_rank(user.role), action, is_own: saved.negotiator_id == user.id)
}

pub fn offer(db: State, user: User, id: Str, action: OfferAction) -> Offer {
  // A negotiator gets their own offers, and nobody else's.
  claim if user.role == Role.negotiator.rank() {
    succeeds == (db.offers.row(id)?.negotiator_id == user.id)
  }

  // The lawyer may read anyone's, or cancel its call. They may change only one that they made
  // themselves, before they had that role.
  claim if user.role == Role.lawyer.rank() {
    succeeds
      == (db.offers.row(id) is some(row)
        and (action is :read | :cancel or row.negotiator_id == user.id))
  }

  claim if user.role == Role.admin.rank() { succeeds == (db.offers.row(id) is not none) }
  claim if succeeds { identical(db.offers.row(id), some(result)) }

  saved = db.offers.get(id) else fail calls.not_found("There's no such offer.")
  if not may(user, action, saved) { fail calls.forbidden("That's someone else's offer.") }
  saved
}

pub fn open_offer_to_change(db: State, user: User, id: Str) -> Offer {
  saved = offer(db, user, id, :change)
  if saved.status is not :open { fail calls.invalid(saved.status.explanation()) }
  saved
}

// This is the only way to read who an offer's customer is.
pub fn customer(db: State, user: User, offer_id: Str) -> Customer? {
  claim (result is not none)
    == (db.customers.row(offer_id) is some(row)
      and (row.owner == user.id or user.role >= Role.lawyer.rank()))

  stored = try db.customers.get(offer_id)
  if stored.owner != user.id and not is_staff(user) { return none }
  saved = try stored.read(private_rows.read_as(stored.owner))
  Customer { name: saved.name, note: saved.note, zone: saved.zone }
}

// This is the only way to read a link's code.
pub fn link_code(db: State, user: User, offer_id: Str) -> Text? {
  claim if result is not none {
    db.offers.row(offer_id)?.negotiator_id == user.id or user.role >= Role.admin.rank()
  }

  if not may(user, :change, try db.offers.get(offer_id)) { return none }
  Link { code, .. } = try db.links.get(offer_id)
  copy try code.read(private_rows.read_as(code.owner))
}

// ## Whoever has a link

// The offer whose present link has this code, and its id.
pub fn offer_by_link(db: State, code: Str) -> (Text, Offer)? {
  claim (result is none) == (every id: Text { not db.is_link_to(id, code) })
  claim if result is some((id, saved)) {
    db.is_link_to(id, code) and identical(db.offers.row(id), some(saved))
  }

  (id, _) = try db.links.find(it => it.hash, sha256(code))
  (id, db.offer_with(id))
}

pub fn open_offer_by_link(db: State, code: Str) -> (Text, Offer) {
  (id, saved) = offer_by_link(db, code) else fail calls.not_found("This link doesn't work")
  if saved.status is not :open { fail calls.invalid(saved.status.explanation()) }
  (id, saved)
}

// This is all that a link's holder may know of its customer.
pub fn zone_by_link(db: State, code: Str) -> Text? {
  (id, _) = try offer_by_link(db, code)
  stored = try db.customers.get(id)
  stored.read(private_rows.read_as(stored.owner))?.zone
}
