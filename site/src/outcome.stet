// How an offer ended.
import browser
import widgets/dialog
import ../../share/hour { Hour }
import ../../src/outcomes
import ../../src/overview { OfferDetail }
import ./calendar_file
import ./offer_list { Negotiator }
import ./times { hour_text, their_time }

pub view Outcome(offer: OfferDetail, now: Hour, is_call_left_behind: Bool) {
  live decider = offer.decided_by else "the customer"

  fn download(hour: Hour) {
    text = calendar_file.for_call(offer.id, offer.customer, hour, Clock.now())
    Files.download(File([text], "contract-call.ics"))
  }

  <div class="card stack outcome">
    match offer.status {
      :open => {}
      :booked(hour) => {
        <p class="status success">"Booked by {@decider}"</p>
        <h2>{hour_text(hour)}</h2>
        if offer.customer.zone is some(zone) {
          <p class="muted">"That's {their_time(hour, zone)}."</p>
        }
        if is_call_left_behind {
          <p>"With "<Negotiator name={offer.negotiator} is_disabled={true}/></p>
        }
        if hour > now {
          <div class="row">
            <button on.click={download(hour)}>"Add to my calendar"</button>
            if offer.may_cancel { <CancelButton offer={offer}/> }
          </div>
        }
      }
      :canceled(hour) => {
        <p class="status danger">"Canceled by {@decider}"</p>
        <h2><s>{hour_text(hour)}</s></h2>
      }
      :withdrawn => {
        <p class="status">"Withdrawn by {@decider}"</p>
        <h2>"No call was booked"</h2>
      }
    }
    if offer.may_change and offer.status is :withdrawn | :canceled(_) {
      <div class="row">
        <a class="button primary" href="/offers/{offer.id}/again">"Offer new times"</a>
      </div>
    }
  </div>
}

view CancelButton(offer: OfferDetail) {
  <button
    class="ghost"
    on.click={
      is_sure = await dialog.confirm(
        "Cancel the call with {offer.customer.name}?",
        detail: "Its hour will be free for anyone to offer, and may go back to offers that lost it.",
        accept: "Cancel it",
        decline: "Keep it",
        is_destructive: true,
      )
      if is_sure { await Server.outcomes.cancel(offer.id) }
    }
  >
    "Cancel the call"
  </button>
}
