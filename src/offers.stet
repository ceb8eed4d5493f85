// A negotiator puts together some hours to offer a customer.
import calls
import tzdata
import server/backend { Tx, User }
import server/private_rows { Private }
import ../share/customer { Customer }
import ../share/hour { Hour }
import ./access
import ./guarantee
import ./state { Offer, SavedCustomer, State }

// An offer is a few hours. The limit keeps one from tying up the calendar, or slowing the server.
pub type OfferedHours = List<Hour> where it.size <= 24, "An offer can have up to 24 hours."

// Returns the new offer's id.
export mutation make(
  user: User,
  edit db: State,
  edit tx: Tx,
  hours: OfferedHours,
  customer: Customer,
) -> Text {
  if not access.may_make_offers(user) {
    fail calls.forbidden("Only a negotiator can make an offer.")
  }

  if hours.is_empty() { fail calls.invalid("Choose at least one hour.") }
  for hour in hours { guarantee.check_free(db, hour, tx.now) }

  id = tx.new_id()
  offered = Set.of(hours)
  db.offers.insert(id, Offer { negotiator_id: tx.user_id, offered, made_at: tx.now })
  db.customers.insert(id, Private(tx.user_id, to_save(customer)))
  guarantee.set_hours(edit db, user, id, hours, tx.now)
  id
}

fn to_save(customer: Customer) -> SavedCustomer {
  if customer.zone is some(zone) and tzdata.load(zone) is none {
    fail calls.invalid("Choose a time zone from the list.", field: "zone")
  }

  SavedCustomer { name: customer.name, note: customer.note, zone: customer.zone }
}
