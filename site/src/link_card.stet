// Where an offer's link is made, copied, replaced and turned off.
import icons { Icon }
import widgets/dialog
import ../../src/links
import ./message { CopyButton }

pub view LinkCard(offer_id: Str, link: Text?) {
  <div class="card stack">
    <h2>"The customer's link"</h2>
    if link is some(address) {
      <p class="note quoted">{address}</p>
      <small class="muted">"Anyone who has it can act for the customer."</small>
      <div class="row">
        <CopyButton text={address} aria-label="Copy the link"/>
        <button
          class="ghost"
          on.click={
            if await may_end_link("Replace the link?", "Replace it") {
              await Server.links.replace(offer_id)
            }
          }
        >
          "Replace"
        </button>
        <button
          class="ghost"
          on.click={
            if await may_end_link("Turn the link off?", "Turn it off") {
              await Server.links.turn_off(offer_id)
            }
          }
        >
          "Turn off"
        </button>
      </div>
    } else {
      <p class="muted">"With a link, they can see which hours are left and book one themselves."</p>
      <div class="row">
        <button on.click={await Server.links.make(offer_id)}>
          <Icon name={icons.link}/>"Make a link"
        </button>
      </div>
    }
  </div>
}

fn may_end_link(question: Str, accept: Str) -> Bool {
  await dialog.confirm(
    question,
    detail: "The one that the customer has will stop working.",
    accept,
    decline: "Keep it",
    is_destructive: true,
  )
}
