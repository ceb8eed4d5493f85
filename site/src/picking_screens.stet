// The screens on which a negotiator picks hours.
import editing { Draft }
import router
import ../../share/calendar { Calendar }
import ../../share/customer { Customer }
import ../../share/left_behind { LeftBehind }
import ../../src/offers
import ../../src/overview { OfferDetail }
import ./customer_fields { CustomerFields }
import ./hour_picker { HourPicker }
import ./layout { Shell }
import ./offer_list { only_for_admins }
import ./proposal { Picks, Proposal }

view NewOfferScreen() at "/new-offer" in Shell {
  live calendar = await Server.overview.calendar()

  <NewOffer calendar={@calendar}/>
}

// Starts a new offer to the customer of one that has ended.
view OfferAgainScreen(id: Text) at "/offers/{id}/again" in Shell {
  live earlier = await Server.overview.offer(id)
  live calendar = await Server.overview.calendar()

  <NewOffer calendar={@calendar} known={@earlier.customer}/>
}

view NewOffer(calendar: Calendar, known: Customer? = none) {
  var picks = Picks {}
  var draft = Draft<Customer>.blank().preset((edit blank) => {
    if known is some(customer) { blank.set(customer) }
  })

  live proposed = Proposal(calendar, "new", @picks)

  <title>"New offer"</title>
  <main class="flow">
    <hgroup>
      <h1>"New offer"</h1>
      <p>"Other negotiators will see its hours, but not who it's for."</p>
    </hgroup>
    <HourPicker
      zone={@draft.zone.value() else none}
      calendar={calendar}
      proposed={@proposed}
      picks={edit @picks}
    >
      <form
        edits={edit @draft}
        key="new"
        on.submit={
          id = await Server.offers.make(@proposed.hours, form)
          router.replace("/offers/{id}")
        }
      >
        <CustomerFields customer={edit @draft}/>
        <button class="primary" disabled={not @proposed.can_be_saved()}>"Make the offer"</button>
      </form>
    </HourPicker>
  </main>
}

view ChangeHoursScreen(id: Text) at "/offers/{id}/hours" in Shell {
  live offer = await Server.overview.offer(id)
  live calendar = await Server.overview.calendar()
  live left_behind = await Server.overview.left_behind()

  <title>"Change the hours"</title>
  <main class="flow">
    if why_fixed(@offer, @left_behind) is some(reason) {
      <h1>{reason}</h1>
      <a href="/offers/{id}">"Go to the offer"</a>
    } else {
      <ChangeHours offer={@offer} calendar={@calendar}/>
    }
  </main>
}

// Returns none if the viewer may change this offer's hours.
fn why_fixed(offer: OfferDetail, left_behind: LeftBehind) -> Text? {
  if offer.status is not :open { return offer.status.explanation() }
  if offer.may_change { return none }
  if left_behind.open_offers.has(offer.id) { return only_for_admins(offer.negotiator) }
  "Only {offer.negotiator} or an admin can change this offer."
}

view ChangeHours(offer: OfferDetail, calendar: Calendar) {
  var picks = Picks {}
  live proposed = Proposal(calendar, offer.id, @picks)

  <hgroup>
    <h1>"Hours for {offer.customer.name}"</h1>
    <p>"Tell the customer about any that you add or remove."</p>
  </hgroup>
  <HourPicker
    zone={offer.customer.zone}
    calendar={calendar}
    proposed={@proposed}
    picks={edit @picks}
  >
    <form
      on.submit={
        added = @picks.added.keys().filter(hour => calendar.is_free(hour))
        await Server.offers.change_hours(offer.id, added, @picks.dropped.keys())
        router.return_to("/offers/{offer.id}")
      }
    >
      <footer>
        <button type="button" on.click={router.return_to("/offers/{offer.id}")}>"Cancel"</button>
        <button class="primary" disabled={not @proposed.can_be_saved()}>"Save these hours"</button>
      </footer>
    </form>
  </HourPicker>
}
