// One offer, where its negotiator records what the customer chose.
import locale
import widgets/dialog
import ../../src/outcomes
import ../../src/overview { OfferDetail }
import ./choices { Choices }
import ./cover { Cover }
import ./layout { Shell }
import ./outcome { Outcome }

view OfferScreen(id: Text) at "/offers/{id}" in Shell {
  live offer = await Server.overview.offer(id)
  live calendar = await Server.overview.calendar()

  <title>{@offer.customer.name}</title>
  <main class="flow">
    <header>
      <hgroup>
        <h1>{@offer.customer.name}</h1>
        <p>"Offered by {@offer.negotiator} on {locale.moment_date(@offer.made_at)}"</p>
      </hgroup>
      if @offer.may_change and @offer.status is :open { <WithdrawButton offer={@offer}/> }
    </header>
    <div class="with-aside">
      <div class="stack">
        if @offer.status is :open {
          <Choices offer={@offer} calendar={@calendar}/>
        } else {
          <Outcome offer={@offer} now={@calendar.now}/>
        }
      </div>
      <aside class="stack">
        if @offer.status is :open { <Cover id={id} calendar={@calendar}/> }
        if not @offer.customer.note.is_blank() {
          <div class="card stack">
            <h2>"Note for the lawyer"</h2>
            <p class="note">{@offer.customer.note}</p>
          </div>
        }
      </aside>
    </div>
  </main>
}

view WithdrawButton(offer: OfferDetail) {
  <button
    class="ghost"
    on.click={
      is_sure = await dialog.confirm(
        "Withdraw the offer to {offer.customer.name}?",
        detail: "No hour will be kept for them.",
        accept: "Withdraw it",
        decline: "Keep it",
        is_destructive: true,
      )
      if is_sure { await Server.outcomes.withdraw(offer.id) }
    }
  >
    "Withdraw"
  </button>
}
