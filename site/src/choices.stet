// The hours that a customer was offered, and what has become of each.
import icons { Icon }
import widgets/dialog
import ../../share/calendar { Calendar }
import ../../share/hour { Hour }
import ../../src/outcomes
import ../../src/overview { OfferDetail }
import ./offer_list { in_words }
import ./times { hour_text, their_time }

pub view Choices(offer: OfferDetail, calendar: Calendar) {
  <div class="card stack">
    <h2>
      if offer.may_change { "Which hour did they choose?" } else { "Their choices" }
    </h2>
    <ul class="list choices">
      for hour in offer.offered key hour {
        <Choice offer={offer} calendar={calendar} hour={hour}/>
      }
    </ul>
  </div>
}

view Choice(offer: OfferDetail, calendar: Calendar, hour: Hour) {
  live loss = why_lost(calendar, offer.id, hour)
  live rivals = calendar.offers_at(hour).filter(other => other.id != offer.id)

  // Only a rival that the clock has left short can be down to this one hour.
  live stranded =
    @rivals.filter(rival => calendar.board.free_hours(rival.id, calendar.now).size == 1)

  action confirm() {
    skip if running

    detail: Text = if @stranded.is_empty() {
      "Their other hours will be released."
    } else {
      "This is the last hour of {in_words(@stranded)}, which will need new ones."
    }

    if await dialog.confirm(
      "Book {hour_text(hour)} for {offer.customer.name}?",
      detail,
      accept: "Book it",
    ) {
      await Server.outcomes.confirm(offer.id, hour)
    }
  }

  <li>
    if @loss is some(reason) {
      <Icon name={icons.calendar_x} class="muted"/>
      <div><s class="muted">{hour_text(hour)}</s><small>{reason}</small></div>
    } else {
      <Icon name={icons.calendar_check} class="success"/>
      <div>
        <span>
          <strong>{hour_text(hour)}</strong>
          if offer.customer.zone is some(zone) { " ({their_time(hour, zone)})" }
        </span>
        <small>
          if @rivals.is_empty() { "In no other offer" } else { "Also in {in_words(@rivals)}" }
        </small>
      </div>
      if offer.may_change {
        <button aria-label="Confirm {hour_text(hour)}" on.click={confirm()}>"Confirm"</button>
      }
    }
  </li>
}

// Returns none if the customer can still have this hour.
fn why_lost(calendar: Calendar, id: Str, hour: Hour) -> Text? {
  if hour <= calendar.now { return "This hour has gone by" }
  if calendar.call_at(hour) is some(call) { return "Booked by {call.negotiator}" }
  if not calendar.posted.has(hour) { return "Taken back by the lawyer" }
  if not calendar.board.holds(id, hour) { return "Free again, but no longer in this offer" }
  none
}
