// Ways to name offers, of which the viewer may know just the negotiator.
import avatar { Avatar }
import locale
import ../../share/calendar { OfferSummary }

pub fn in_words(offers: [OfferSummary]) -> Text {
  locale.list(offers.map(offer => offer.in_words()))
}

pub view OfferList(offers: [OfferSummary]) {
  <ul class="list">
    for offer in offers {
      <li>
        <Avatar name={offer.negotiator}/>
        <div>
          if offer.customer is some(customer) {
            <a href="/offers/{offer.id}">{customer.name}</a>
          } else {
            "A colleague's customer"
          }
          <small>{offer.negotiator}</small>
        </div>
      </li>
    }
  </ul>
}
