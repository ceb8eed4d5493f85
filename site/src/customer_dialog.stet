import editing { Draft }
import widgets/dialog
import ../../src/offers
import ../../src/overview { OfferDetail }
import ./customer_fields { CustomerFields }

pub view CustomerDialog(offer: OfferDetail, on.close) {
  var draft = Draft.of(offer.customer)

  <dialog.Dialog aria-label="The customer's details" on.close={on.close()}>
    <form
      edits={edit @draft}
      key={offer.id}
      on.submit={
        await Server.offers.edit_customer(offer.id, form)
        on.close()
      }
    >
      <h2>"The customer's details"</h2>
      <CustomerFields customer={edit @draft} saved_zone={offer.customer.zone}/>
      <footer>
        <button type="button" on.click={on.close()}>"Cancel"</button>
        <button class="primary">"Save"</button>
      </footer>
    </form>
  </dialog.Dialog>
}
