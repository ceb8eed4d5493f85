// Words that a negotiator can paste into an email, with the hours in the customer's time zone.
import icons { Icon }
import widgets/toasts
import ../../share/hour { Hour }
import ./times { full_time, own_zone, zone_text }

pub view MessageCard(hours: [Hour], zone: Text?, link: Text?) {
  live text = message_for_customer(hours, zone else own_zone(), link)

  <div class="card stack">
    <div class="row">
      <h2>"What to tell the customer"</h2>
      <CopyButton text={@text} class="end" aria-label="Copy the message"/>
    </div>
    <p class="note quoted">{@text}</p>
  </div>
}

pub view CopyButton(text: Str, ...button) {
  action copy_text() {
    skip if running

    if await Clipboard.write(text) {
      toasts.show("Copied.", kind: :success)
    } else {
      toasts.show("This browser wouldn't copy it. Select the text instead.", kind: :warning)
    }
  }

  <button on.click={copy_text()} ...><Icon name={icons.clipboard_copy}/>"Copy"</button>
}

fn message_for_customer(hours: [Hour], zone: Str, link: Text?) -> Text {
  lines = hours.map(hour => "• {full_time(hour, zone)}")
  which = if hours.size == 1 { "this time" } else { "one of these times" }
  closing = link.map(address => "Choose one here: {address}")
    else "Let me know what suits you, and I'll confirm it."
  """
    Our lawyer can join a one-hour call at {which} ({zone_text(zone)} time):

    {lines.join("\n")}

    {closing}
    """
}
