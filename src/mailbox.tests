// How scenes read the mail about offers.
import server/scenarios { checkpoint, last_as_reply, set_peer, wait }

// These subjects are written out, since one that came from the server would share its mistakes.
pub const booked = "A contract call has been booked"
pub const canceled = "A contract call has been canceled"
pub const short = "Your offer needs another hour"
pub const ran_out = "Your offer has no hours left"
pub const taken_back = "An hour in your offer has been taken back"
pub const is_back = "An hour is back in your offer"
pub const other_times = "Your customer needs other times"
pub const still_open = "A disabled colleague's offer is still open"
pub const still_booked = "A disabled colleague's call is still booked"

// Waits until the mail so far has been sent, so that a later `mail_from` doesn't count it.
pub fn let_mail_go_by() { wait(5s) }

// Who got a mail, its subject, and the id of the offer that it links to.
pub type Mail = (Text, Text, Text)

// Returns all the mail that `steps` cause, in the order of their readers' names.
pub fn mail_from(steps: fn()) -> List<Mail> {
  since = checkpoint()
  steps()
  let_mail_go_by()
  since.outgoing_calls("MAIL")
    .map(sent => {
      (subject, lines) = (sent.header("subject"), last_as_reply([sent]).body.lines())

      // A mail has nothing else in it, such as a customer's name.
      expect lines.size == 3 and lines[0] == "{subject}:" and lines[1] == ""
      offer_id = lines[2].strip_prefix("https://app.example/offers/") else panic("it has no link")
      address = sent.text.strip_prefix("MAIL ") else panic("it isn't a mail")
      (Text(address.cut('@').0), subject, Text(offer_id))
    })
    .sorted()
}

// For steps that only set the scene. Their mail still has to have nothing but a subject and a link.
pub fn skip_mail_from(steps: fn()) { _ = mail_from(steps) }

// Returns the mail that arrives once the relay is back, if it was down during `steps`.
pub fn held_mail_from(steps: fn()) -> List<Mail> {
  mail_from(() => {
    set_peer("smtp", :down)
    steps()
    set_peer("smtp", :ok)
    wait(15m)
  })
}
