// The calendar as one person sees it.
import ./board { Board }
import ./customer { Customer }
import ./hour { Hour }
import ./left_behind { LeftBehind }

// `customer` is none if the viewer may not know who that is, and then they aren't told what the
// customer wants either.
pub data OfferSummary {
  key id: Text,
  negotiator_id: Text,
  negotiator: Text,
  is_mine: Bool,
  customer: Customer?,
  wants_other_times: Bool = false,
}

pub data BookedCall { key hour: Hour, offer: OfferSummary }

pub data Calendar {
  now: Hour,  // The hour that's under way. Only later ones can be free.
  posted: Set<Hour>,
  calls: List<BookedCall>,     // Earliest first.
  offers: List<OfferSummary>,  // The open ones, oldest first.
  board: Board,
}

// Names an offer in the middle of a sentence.
pub fn OfferSummary.in_words(self) -> Text {
  owner = if @is_mine { "your" } else { "{@negotiator}'s" }
  if @customer is some(customer) { "{owner} offer to {customer.name}" } else { "{owner} offer" }
}

// Names these offers, with each colleague once. It goes by their ids, since two may have one name.
pub fn phrases_for(offers: [OfferSummary]) -> List<Text> {
  offers
    .group_by(offer => copy offer.negotiator_id)
    .values()
    .flat_map(group => phrases_for_one_person(group))
}

fn phrases_for_one_person(offers: [OfferSummary]) -> List<Text> {
  if offers.size == 1 or offers[0].is_mine { return offers.map(offer => offer.in_words()) }

  counted: Text = "{offers.size} of {offers[0].negotiator}'s offers"
  customers = offers.filter_map(offer => offer.customer?.name)
  [if customers.is_empty() { counted } else { "{counted} ({customers.join(" and ")})" }]
}

// Says who can add an hour to the offers that need one. Returns none if their negotiators all can.
pub fn advice_if_disabled(
  needing: [OfferSummary],
  left_behind: LeftBehind,
  is_admin: Bool,
) -> Text? {
  disabled = needing.filter(offer => left_behind.open_offers.has(offer.id))
  names = Set.of(disabled.map(offer => copy offer.negotiator)).into_list()
  if names.is_empty() { return none }

  verb = if names.size == 1 { "is" } else { "are" }
  remedy = if is_admin { "add another hour yourself" } else { "ask an admin to add another hour" }
  "{names.join(" and ")} {verb} disabled, so {remedy} first."
}

pub fn Calendar.call_at(self, hour: Hour) -> OfferSummary? {
  @calls.first_where(call => call.hour == hour)?.offer
}

pub fn Calendar.is_free(self, hour: Hour) -> Bool {
  hour > @now and @posted.has(hour) and @call_at(hour) is none
}

pub fn Calendar.free_hours(self) -> List<Hour> {
  @posted.keys().filter(hour => @is_free(hour)).sorted()
}

// The open offers whose customers could choose this hour.
pub fn Calendar.offers_at(self, hour: Hour) -> List<OfferSummary> {
  @offers.filter(offer => hour > @now and @board.holds(offer.id, hour))
}

pub fn Calendar.offers_with(self, ids: [Text]) -> List<OfferSummary> {
  @offers.filter(offer => ids.has(offer.id))
}
