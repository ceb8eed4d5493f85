// Says who has an hour, and lets the lawyer take it back.
import widgets/dialog
import ../../share/calendar { Calendar, advice_if_disabled }
import ../../share/hour { Hour }
import ../../share/left_behind { LeftBehind }
import ../../src/account { Me }
import ../../src/hours
import ./offer_list { OfferList, in_words }
import ./times { hour_text }

pub view HourDialog(calendar: Calendar, left_behind: LeftBehind, hour: Hour, me: Me, on.close) {
  live offers = calendar.offers_at(hour)
  live needing = calendar.offers_with(calendar.board.offers_needing(hour, calendar.now))
  live advice = advice_if_disabled(@needing, left_behind, me.is_admin)
    else "To take it back, ask for another hour to be added there first."
  live may_take_back = me.is_staff and calendar.is_free(hour)

  <dialog.Dialog aria-label="About this hour" on.close={on.close()}>
    <div class="stack">
      <h2>{hour_text(hour)}</h2>
      if calendar.call_at(hour) is some(call) {
        <p class="muted">"This hour is booked."</p>
        <OfferList offers={[call]} left_behind={left_behind}/>
      } else if hour <= calendar.now {
        <p class="muted">"This hour went by without a call."</p>
      } else if not calendar.is_free(hour) {
        <p class="muted">"The lawyer has taken this hour back."</p>
      } else if @offers.is_empty() {
        <p class="muted">"This hour is free, and isn't in any offer."</p>
      } else {
        <p class="muted">"This hour is on offer. The first to confirm it gets it."</p>
        <OfferList offers={@offers} left_behind={left_behind}/>
      }
      if @may_take_back and not @needing.is_empty() {
        <p class="alert warning">"It's needed by {in_words(@needing)}. {@advice}"</p>
      }
      <div class="row">
        if @may_take_back {
          <button
            disabled={not @needing.is_empty()}
            on.click={
              await Server.hours.take_back(hour)
              await on.close()
            }
          >
            "Take this hour back"
          </button>
        }
        <button class="end" autofocus on.click={on.close()}>"Close"</button>
      </div>
    </div>
  </dialog.Dialog>
}
