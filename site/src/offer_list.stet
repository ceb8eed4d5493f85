// Ways to name offers, of which the viewer may know just the negotiator.
import avatar { Avatar }
import locale
import ../../share/calendar { OfferSummary, phrases_for }

pub fn in_words(offers: [OfferSummary]) -> Text { locale.list(phrases_for(offers)) }

// `left_behind` has the ids of the open offers whose negotiators are disabled.
pub view OfferList(offers: [OfferSummary], left_behind: Set<Text>) {
  <ul class="list">
    for offer in offers {
      <li>
        <Avatar name={offer.negotiator}/>
        <div>
          if offer.customer is some(customer) {
            <a href="/offers/{offer.id}">{customer.name}</a>
          } else {
            "A colleague's customer"
          }
          <small>
            <Negotiator name={offer.negotiator} is_disabled={left_behind.has(offer.id)}/>
          </small>
        </div>
        if offer.wants_other_times { <WantsOtherTimes/> }
      </li>
    }
  </ul>
}

pub view Negotiator(name: Str, is_disabled: Bool) {
  <span>{name}</span>
  if is_disabled { " "<span class="badge danger">"Disabled"</span> }
}

pub view WantsOtherTimes() { <span class="badge warning">"Wants other times"</span> }

pub fn only_for_admins(negotiator: Str) -> Text {
  "{negotiator} is disabled, so only an admin can change this offer."
}
