// A negotiator puts together some hours to offer a customer.
import calls { Edit }
import tzdata
import server/backend { Tx, User }
import server/private_rows { Private }
import ../share/customer { Customer }
import ../share/hour { Hour }
import ./access
import ./guarantee
import ./state { Offer, SavedCustomer, State }

// Returns the new offer's id.
export mutation make(
  user: User,
  edit db: State,
  edit tx: Tx,
  hours: List<Hour>,
  customer: Customer,
) -> Text {
  if not access.may_make_offers(user) {
    fail calls.forbidden("Only a negotiator can make an offer.")
  }

  for hour in hours { guarantee.check_free(db, hour, tx.now) }

  id = tx.new_id()
  offered = Set.of(hours)
  db.offers.insert(id, Offer { negotiator_id: tx.user_id, offered, made_at: tx.now })
  db.customers.insert(id, Private(tx.user_id, to_save(customer)))
  guarantee.set_hours(edit db, user, id, hours, tx.now)
  id
}

// This takes what to add and drop, and not the whole list, so that a screen that's out of date
// can't undo a change that it hasn't seen.
export mutation change_hours(
  user: User,
  edit db: State,
  edit tx: Tx,
  id: Text,
  added: List<Hour>,
  dropped: List<Hour>,
) {
  var offer = access.open_offer_to_change(db, user, id)
  for hour in added { guarantee.check_free(db, hour, tx.now) }

  if added.any(hour => not db.board.holds(id, hour)) { offer.wants_other_times = false }

  kept = db.board.free_hours(id, tx.now).filter(hour => not dropped.has(hour))
  guarantee.set_hours(edit db, user, id, kept + added, tx.now)
  offer.offered.remove_all(Set.of(dropped))
  offer.offered.extend(added)
  db.offers.put(id, offer)
}

export mutation edit_customer(
  user: User,
  edit db: State,
  id: Text,
  change: Edit<Customer>,
) -> Customer {
  offer = access.offer(db, user, id, :change)
  customer = change.over(access.customer(db, user, id) else fail calls.not_found())
  db.customers.put(id, Private(offer.negotiator_id, to_save(customer)))
  customer
}

fn to_save(customer: Customer) -> SavedCustomer {
  if customer.zone is some(zone) and tzdata.load(zone) is none {
    fail calls.invalid("Choose a time zone from the list.", field: "zone")
  }

  SavedCustomer { name: customer.name, note: customer.note, zone: customer.zone }
}
