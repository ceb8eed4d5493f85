// Ways to name offers, of which the viewer may know just the negotiator.
import avatar { Avatar }
import locale
import ../../share/calendar { OfferSummary, phrases_for }
import ../../share/left_behind { LeftBehind }

pub fn in_words(offers: [OfferSummary]) -> Text { locale.list(phrases_for(offers)) }

// Only an open offer is marked here. A call is marked on Calls and on its offer's screen.
pub view OfferList(offers: [OfferSummary], left_behind: LeftBehind) {
  <ul class="list">
    for offer in offers {
      <li>
        <Avatar name={offer.negotiator}/>
        <div>
          if offer.customer is some(customer) {
            <a href="/offers/{offer.id}">{customer.name}</a>
          } else {
            "A colleague's customer"
          }
          <small>
            <Negotiator
              name={offer.negotiator}
              is_disabled={left_behind.open_offers.has(offer.id)}
            />
          </small>
        </div>
        if offer.wants_other_times { <WantsOtherTimes/> }
      </li>
    }
  </ul>
}

pub view Negotiator(name: Str, is_disabled: Bool) {
  <span>{name}</span>
  if is_disabled { " "<span class="badge danger">"Disabled"</span> }
}

pub view WantsOtherTimes() { <span class="badge warning">"Wants other times"</span> }

pub fn only_for_admins(negotiator: Str) -> Text {
  "{negotiator} is disabled, so only an admin can change this offer."
}
