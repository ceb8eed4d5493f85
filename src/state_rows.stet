// The rows of State's tables, and their indexes.
part of state

// A form shows the message that follows each `where`.
pub type UserName = Text
  where not it.is_blank() and it.char_count() <= 100, "Enter a name of up to 100 characters."

pub data Posting { posted_by: Text }

// `offered` is the hours that the customer was offered and that haven't been dropped. It keeps
// those that have begun, or were booked or taken back. The board has the ones that the offer still
// holds.
pub data Offer {
  negotiator_id: Text,
  offered: Set<Hour>,
  made_at: Moment,
  status: Status = :open,
  decided_by: Text? = none,  // Whoever gave it that status, or none if its customer booked it.
  wants_other_times: Bool = false,
  taken_from: List<Text> = [],  // The offers that lost its call's hour to it, oldest first.
}

pub fn Offer.ended(self, status: Status, by: Text?) -> Offer {
  Offer { ..self, status, decided_by: by, wants_other_times: false }
}

pub data OfferIndexes {
  booked_hour: store.Index<Hour>,
  negotiators_call: store.Index<(Text, Hour)>,
}

pub OfferIndexes is store.Indexes<Text, Offer> {
  fn add_keys(edit self, _id: Text, offer: Offer) {
    :booked(hour) = offer.status else return
    @booked_hour.add_unique(hour)  // So the store itself refuses a second call at one hour.
    @negotiators_call.add((offer.negotiator_id, hour))
  }
}

pub data SavedCustomer { name: CustomerName, note: Note, zone: Text? }

// An offer's link. Whoever has the code is taken for its customer, so it's private, and is looked
// up by its hash.
pub data Link { hash: [u8; 32], code: Private<Text> }

pub data LinkIndexes { hash: store.Index<[u8; 32]> }

pub LinkIndexes is store.Indexes<Text, Link> {
  fn add_keys(edit self, _id: Text, link: Link) { @hash.add_unique(link.hash) }
}

// The ids of those who know of some news about an offer, and so are left out of any more mail of
// it. They're whoever did it, and everyone whose mail of it has been queued.
pub type Aware = List<Text>
