// Every offer that someone may see, however it ended.
import fields
import server/backend { User }
import ../share/hour { Hour }
import ../share/status { Status }
import ./access
import ./account
import ./state { State }

pub type Stage = open | booked | withdrawn | canceled

pub data ListedOffer {
  id: Text,
  customer: Text,
  negotiator: Text,
  stage: Stage,
  wants_other_times: Bool,
  call: Hour?,
  made_at: Moment,
}

pub ListedOffer is fields.Fields

export query list(user: User, db: State) -> List<ListedOffer> {
  db.offers.all().keys().map(id => listed(db, user, id)).filter_map(offer => offer)
}

// Returns none if the user may not see this offer.
fn listed(db: State, user: User, id: Str) -> ListedOffer? {
  customer = try access.customer(db, user, id)
  offer = db.offer_with(id)
  (stage, call) = stage_and_call(offer.status)
  negotiator = account.name_of(db, offer.negotiator_id)
  ListedOffer {
    id,
    customer: customer.name,
    negotiator,
    stage,
    wants_other_times: offer.wants_other_times,
    call,
    made_at: offer.made_at,
  }
}

// A table sorts and filters by these separately.
fn stage_and_call(status: Status) -> (Stage, Hour?) {
  match status {
    :open => (:open, none)
    :booked(hour) => (:booked, hour)
    :withdrawn => (:withdrawn, none)
    :canceled(hour) => (:canceled, hour)
  }
}
