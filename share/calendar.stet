// The calendar as one person sees it.
import ./board { Board }
import ./customer { Customer }
import ./hour { Hour }

// `customer` is none if the viewer may not know who that is.
pub data OfferSummary { key id: Text, negotiator: Text, is_mine: Bool, customer: Customer? }

pub data BookedCall { key hour: Hour, offer: OfferSummary }

pub data Calendar {
  now: Hour,  // The hour that's under way. Only later ones can be free.
  posted: Set<Hour>,
  calls: List<BookedCall>,     // Earliest first.
  offers: List<OfferSummary>,  // The open ones, oldest first.
  board: Board,
}

// Names an offer in the middle of a sentence.
pub fn OfferSummary.in_words(self) -> Text {
  owner = if @is_mine { "your" } else { "{@negotiator}'s" }
  if @customer is some(customer) { "{owner} offer to {customer.name}" } else { "{owner} offer" }
}
