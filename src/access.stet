// Who may see and do what. Queries and mutations ask here, and don't test the user themselves.
import server/backend { User }
import server/private_rows
import ../share/customer { Customer }
import ./roles { Role }
import ./state { State }

// The lawyer and the admins are the staff, who keep the calendar and see every offer.
pub fn is_staff(user: User) -> Bool { user.role >= Role.lawyer.rank() }

pub fn may_make_offers(user: User) -> Bool { roles.with_rank(user.role) is :negotiator | :admin }

// This is the only way to read who an offer's customer is.
pub fn customer(db: State, user: User, offer_id: Str) -> Customer? {
  claim (result is not none)
    == (db.customers.row(offer_id) is some(row)
      and (row.owner == user.id or user.role >= Role.lawyer.rank()))

  stored = try db.customers.get(offer_id)
  if stored.owner != user.id and not is_staff(user) { return none }
  saved = try stored.read(private_rows.read_as(stored.owner))
  Customer { name: saved.name, note: saved.note, zone: saved.zone }
}
