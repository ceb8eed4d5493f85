// One offer, where its negotiator records what the customer chose.
import browser
import locale
import widgets/dialog
import ../../src/links
import ../../src/outcomes
import ../../src/overview { OfferDetail }
import ./choices { Choices }
import ./cover { Cover, ShortWarning }
import ./customer_dialog { CustomerDialog }
import ./layout { Shell }
import ./link_card { LinkCard }
import ./message { MessageCard }
import ./offer_list { WantsOtherTimes, only_for_admins }
import ./outcome { Outcome }

view OfferScreen(id: Text) at "/offers/{id}" in Shell {
  live offer = await Server.overview.offer(id)
  live calendar = await Server.overview.calendar()
  live left_behind = await Server.overview.left_behind()
  live site_url = await Server.links.site_url()
  live link = @offer.link_code.map(code => "{@site_url else @origin}/choose#{code}")
  live free = @calendar.board.free_hours(id, @calendar.now)
  var is_editing = false
  var origin = ""

  // The server draws this screen too, and has no window.
  task find_origin { @origin = window.origin }

  <title>{@offer.customer.name}</title>
  <main class="flow">
    <header>
      <hgroup>
        <h1>{@offer.customer.name}</h1>
        <p>"Offered by {@offer.negotiator} on {locale.moment_date(@offer.made_at)}"</p>
      </hgroup>
      if @offer.may_change {
        <button class="ghost" on.click={@is_editing = true}>"Edit details"</button>
      }
      if @offer.may_change and @offer.status is :open {
        <WithdrawButton offer={@offer}/>
        <a
          class="button"
          class.primary={@calendar.board.spare(id, @calendar.now) < 0}
          href="/offers/{id}/hours"
        >
          "Change hours"
        </a>
      }
    </header>
    <div class="with-aside">
      <div class="stack">
        if @offer.status is :open {
          if @left_behind.open_offers.has(id) {
            <div class="alert warning">{only_for_admins(@offer.negotiator)}</div>
          }
          if @offer.wants_other_times {
            <div class="row">
              <WantsOtherTimes/>
              <small class="muted">"The customer asked by their link."</small>
            </div>
          }
          <ShortWarning id={id} calendar={@calendar}/>
          <Choices offer={@offer} calendar={@calendar}/>
          if @offer.may_change and not @free.is_empty() {
            <MessageCard hours={@free} zone={@offer.customer.zone} link={@link}/>
          }
        } else {
          <Outcome
            offer={@offer}
            now={@calendar.now}
            is_call_left_behind={@left_behind.coming_calls.has(id)}
          />
        }
        if @link is not none or (@offer.may_change and @offer.status is :open) {
          <LinkCard offer_id={id} link={@link}/>
        }
      </div>
      <aside class="stack">
        if @offer.status is :open {
          <Cover id={id} calendar={@calendar} left_behind={@left_behind}/>
        }
        if not @offer.customer.note.is_blank() {
          <div class="card stack">
            <h2>"Note for the lawyer"</h2>
            <p class="note">{@offer.customer.note}</p>
          </div>
        }
      </aside>
    </div>
    if @is_editing {
      <CustomerDialog offer={@offer} on.close={@is_editing = false}/>
    }
  </main>
}

view WithdrawButton(offer: OfferDetail) {
  <button
    class="ghost"
    on.click={
      is_sure = await dialog.confirm(
        "Withdraw the offer to {offer.customer.name}?",
        detail: "No hour will be kept for them.",
        accept: "Withdraw it",
        decline: "Keep it",
        is_destructive: true,
      )
      if is_sure { await Server.outcomes.withdraw(offer.id) }
    }
  >
    "Withdraw"
  </button>
}
