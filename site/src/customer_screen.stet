// What a customer's link opens. It has no layout, so it's the same whoever is signed in, and isn't
// hidden when their session ends.
import browser
import icons { Icon }
import locale
import router
import widgets/dialog
import ../../share/hour { Hour }
import ../../src/by_link { LinkedOffer }
import ./calendar_file
import ./times { clock_time, full_time, own_zone, zone_text }

// The link is /choose#CODE. A browser doesn't send that part, so it stays out of access logs.
view CustomerScreen() at "/choose" {
  live code = router.fragment()
  live reply = Server.by_link.offer(@code)
  var is_in_browser = false

  // The server draws this screen first. It isn't sent the code, so it mustn't judge the link.
  task arrive { @is_in_browser = true }
  task live { await Server.follow_changes() }

  <title>"Contract call"</title>
  <main class="flow narrow">
    match @reply {
      some(some(offer)) => <Linked key={@code} code={@code} offer={offer}/>
      some(none) => if @is_in_browser { <h1>"This link doesn't work"</h1> }
      none => if @reply.failure is some(error) { <p class="alert danger">{error.message}</p> }
    }
  </main>
}

view Linked(code: Str, offer: LinkedOffer) {
  live zone = offer.zone else own_zone()
  var picked: Hour? = none

  action book(hour: Hour) {
    skip if running

    @picked = none
    await Server.by_link.book(code, hour)
  }

  <hgroup>
    <h1>"Contract call"</h1>
    <p>"An hour with our lawyer, arranged by {offer.negotiator}"</p>
  </hgroup>
  <div class="card stack">
    match offer.status {
      :open => <FreeHours free={offer.free} zone={@zone} on.pick={@picked = value}/>
      :booked(hour) => <Call offer={offer} hour={hour} zone={@zone}/>
      :withdrawn => <h2>"This offer has been withdrawn"</h2>
      :canceled(_) => <h2>"This call has been canceled"</h2>
    }
  </div>

  if offer.status is :open {
    <div class="row">
      <button on.click={await Server.by_link.ask_for_other_times(code)}>
        "Ask for other times"
      </button>
      <p role="status">
        if offer.has_asked {
          "You've asked for other times. Any new ones will appear here."
        }
      </p>
    </div>
  }

  // This stays open if its hour goes, so that the customer is told so when they confirm.
  if @picked is some(hour) and offer.status is :open {
    <dialog.Dialog aria-label="Confirm the time" on.close={@picked = none}>
      <div class="stack">
        <h2>"Book {full_time(hour, @zone)}?"</h2>
        <p class="muted">"That's {zone_text(@zone)} time."</p>
        <div class="row">
          <button class="end" autofocus on.click={@picked = none}>"Go back"</button>
          <button class="primary" on.click={book(hour)}>"Book it"</button>
        </div>
      </div>
    </dialog.Dialog>
  }
}

view FreeHours(free: [Hour], zone: Str, on.pick: Hour) {
  if free.is_empty() {
    <h2>"No times are left"</h2>
    return
  }

  <hgroup>
    <h2>"Choose a time"</h2>
    <p>"These are in {zone_text(zone)} time."</p>
  </hgroup>
  for day, hours in free.group_by(hour => locale.moment_date(hour, :full, zone)) key day {
    <h3>{day}</h3>
    <div class="row">
      for hour in hours key hour {
        <button aria-label={full_time(hour, zone)} on.click={on.pick(hour)}>
          <time>{clock_time(hour, zone)}</time>
        </button>
      }
    </div>
  }
}

view Call(offer: LinkedOffer, hour: Hour, zone: Str) {
  fn download() {
    text = calendar_file.for_customer(offer.negotiator, hour, window.location.host, Clock.now())
    Files.download(File([text], "contract-call.ics"))
  }

  <p class="status success">"Booked"</p>
  <hgroup>
    <h2>{full_time(hour, zone)}</h2>
    <p>"{zone_text(zone)} time"</p>
  </hgroup>
  if not offer.has_call_begun {
    <div class="row">
      <button class="primary" on.click={download()}>
        <Icon name={icons.calendar_plus}/>"Add to my calendar"
      </button>
    </div>
  }
}
