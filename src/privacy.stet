// Proves that what a negotiator reads doesn't depend on who a rival's customer is. Each function
// runs a query with one customer and then with another, and compares the replies or the refusals.
// Nothing calls them. Add one for each new query that reads offers.
import sha256 { sha256 }
import server/backend { Now, User }
import server/private_rows { Private }
import ./by_link { LinkedOffer }
import ./history
import ./overview
import ./roles { Role }
import ./state { SavedCustomer, State }

// Another customer for this offer.
pub data Swap { offer_id: Text, customer: SavedCustomer }

pub fn calendar_hides(swap: Swap, user: User, db: State, now: Now) -> ProofOnly<Bool>
    fails nothing {
  claim result

  other = swapped(db, user, swap)
  first = outcome(() => overview.calendar(user, db, now))
  second = outcome(() => overview.calendar(user, other, now))
  prove if first is :replied(one) and second is :replied(two) {
    identical(one.calls, two.calls) and identical(one.offers, two.offers)
  }

  proof_only(identical(first, second))
}

pub fn offer_hides(swap: Swap, user: User, db: State, id: Text) -> ProofOnly<Bool> fails nothing {
  claim result

  other = swapped(db, user, swap)
  first = outcome(() => overview.offer(user, db, id))
  second = outcome(() => overview.offer(user, other, id))
  proof_only(identical(first, second))
}

pub fn history_hides(swap: Swap, user: User, db: State) -> ProofOnly<Bool> fails nothing {
  claim result

  other = swapped(db, user, swap)
  first = outcome(() => history.list(user, db))
  second = outcome(() => history.list(user, other))
  proof_only(identical(first, second))
}

// Nor does a link show anyone's name or note, even its own customer's.
pub fn link_hides(swap: Swap, db: State, now: Now, code: Text) -> ProofOnly<Bool> fails nothing {
  claim result

  other = swapped_for_anyone(db, swap)
  first = outcome(() => by_link.offer(db, now, code))
  second = outcome(() => by_link.offer(other, now, code))

  // It may show its own customer's time zone.
  if first is :replied(some(one))
      and second is :replied(some(two))
      and db.links.get(swap.offer_id)?.hash == sha256(code) {
    return proof_only(identical(one, LinkedOffer { ..two, zone: one.zone }))
  }

  proof_only(identical(first, second))
}

// Makes the swap if it should be hidden from this user. It doesn't ask access.stet, or a mistake
// there would change the rule along with the code.
fn swapped(db: State, user: User, swap: Swap) -> State {
  var other = copy db
  if db.customers.get(swap.offer_id) is some(row)
      and row.owner != user.id
      and user.role == Role.negotiator.rank() {
    other.customers.put(swap.offer_id, Private(row.owner, swap.customer))
  }

  other
}

fn swapped_for_anyone(db: State, swap: Swap) -> State {
  var other = copy db
  if db.customers.get(swap.offer_id) is some(row) {
    other.customers.put(swap.offer_id, Private(row.owner, swap.customer))
  }

  other
}

type Outcome<T, E> = replied(T) | refused(E)

fn outcome<T, E>(reply: fn() -> T fails E) -> Outcome<T, E> {
  :replied(reply() catch refusal { return :refused(refusal) })
}
