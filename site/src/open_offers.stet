// The cards beside the calendar, which show what's left of each open offer.
import ../../share/calendar { Calendar, OfferSummary }
import ../../share/left_behind { LeftBehind }
import ./offer_list { Negotiator, WantsOtherTimes }
import ./standing { Meter, Standing, StandingBadge }
import ./times { hour_text }

// Lists the offers that the viewer may see, with the short ones first.
pub view OpenOffers(calendar: Calendar, left_behind: LeftBehind, title: Str, on.point: Text?) {
  live shown = calendar.offers
    .filter(offer => offer.customer is not none)
    .sorted_by(offer => min(0, calendar.board.spare(offer.id, calendar.now)))

  <aside class="stack" aria-label={title}>
    <h2>{title}</h2>
    if @shown.is_empty() {
      <p class="empty">"No customer is choosing a time right now."</p>
    }
    for offer in @shown {
      <OfferCard
        offer={offer}
        standing={Standing(calendar.board, offer.id, calendar.now)}
        is_left_behind={left_behind.open_offers.has(offer.id)}
        on.pointerenter={on.point(offer.id)}
        on.pointerleave={on.point(none)}
      />
    }
    <small class="muted">
      "Offers that share a free hour are rivals. Each rival can take just one, so an offer with more free hours than rivals always has one left."
    </small>
  </aside>
}

view OfferCard(offer: OfferSummary, standing: Standing, is_left_behind: Bool, ...article) {
  <article class="card offer-card" class.short={standing.spare < 0} ...>
    <div class="top">
      <div>
        <h3><a href="/offers/{offer.id}">{offer.customer?.name else ""}</a></h3>
        if not offer.is_mine {
          <small class="muted">
            <Negotiator name={offer.negotiator} is_disabled={is_left_behind}/>
          </small>
        }
      </div>
      <StandingBadge standing={standing}/>
    </div>
    if offer.wants_other_times { <div><WantsOtherTimes/></div> }
    <Meter standing={standing}/>
    <ul aria-label="Choices that remain">
      for hour in standing.free key hour { <li>{hour_text(hour)}</li> }
    </ul>
  </article>
}
