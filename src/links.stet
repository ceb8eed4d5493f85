// An offer's private link, which lets its customer choose an hour without signing in.
import calls
import codec
import settings
import sha256 { sha256 }
import server/backend { User }
import server/private_rows { Private }
import ./access
import ./state { Link, Offer, State }

const code_bytes = 16

// If there's a link already, it stays, since someone else may have just sent it to the customer.
export mutation make(user: User, edit db: State, id: Text) {
  offer = access.open_offer_to_change(db, user, id)
  if not db.links.has(id) { db.links.put(id, new_link(offer)) }
}

export mutation replace(user: User, edit db: State, id: Text) {
  offer = access.offer(db, user, id, :change)
  if not db.links.has(id) { fail calls.invalid("This offer has no link to replace.") }
  db.links.put(id, new_link(offer))
}

export mutation turn_off(user: User, edit db: State, id: Text) {
  claim if (old db).offers.row(id)?.negotiator_id == user.id { succeeds }
  claim if succeeds { db.links.row(id) is none }

  _ = access.offer(db, user, id, :change)
  db.links.remove(id)
}

// Where a link begins, since a negotiator may reach this site by a name that a customer can't.
// Returns none unless that's set to an address, and the page then uses its own.
export query site_url(_: User) -> Text? {
  url = try (settings.url("SITE_URL") catch _ { return none })
  Text(Str(url).strip_suffix("/") else Str(url))
}

fn new_link(offer: Offer) -> Link {
  code = codec.hex(Random.bytes(code_bytes))
  Link { hash: sha256(code), code: Private(offer.negotiator_id, code) }
}
