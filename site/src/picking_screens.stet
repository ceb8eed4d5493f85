// The screens on which a negotiator picks hours.
import editing { Draft }
import router
import ../../share/customer { Customer }
import ../../src/offers
import ../../src/overview
import ./customer_fields { CustomerFields }
import ./hour_picker { HourPicker }
import ./layout { Shell }
import ./proposal { Picks, Proposal }

view NewOfferScreen() at "/new-offer" in Shell {
  live calendar = await Server.overview.calendar()
  var picks = Picks {}
  var draft = Draft<Customer>.blank()
  live proposed = Proposal(@calendar, "new", @picks)

  <title>"New offer"</title>
  <main class="flow">
    <hgroup>
      <h1>"New offer"</h1>
      <p>"Other negotiators will see its hours, but not who it's for."</p>
    </hgroup>
    <HourPicker calendar={@calendar} proposed={@proposed} picks={edit @picks}>
      <form
        edits={edit @draft}
        key="new"
        on.submit={
          id = await Server.offers.make(@proposed.hours, form)
          router.replace("/offers/{id}")
        }
      >
        <CustomerFields customer={edit @draft}/>
        <button class="primary" disabled={not @proposed.can_be_saved()}>"Make the offer"</button>
      </form>
    </HourPicker>
  </main>
}
