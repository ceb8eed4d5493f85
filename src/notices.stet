// Mails people what they might not notice in time. A mail has a link to its offer, and never the
// customer's name, which stays behind the sign-in.
import error
import json { Json }
import smtp
import server/backend
import server/jobs
import server/mail
import server/saved_state { Tx }
import ./audience { Occasion }
import ./mail_settings
import ./state { Offer, State, database }

pub table News | subject: Str {
  short        | "Your offer needs another hour"
  booked       | "A contract call has been booked"
  withdrawn    | "Your offer has been withdrawn"
  canceled     | "A contract call has been canceled"
  taken_back   | "An hour in your offer has been taken back"
  ran_out      | "Your offer has no hours left"
}

data Notice { user_id: Text, offer_id: Text, news: News }
Notice is Json { is_saved = true }

data Notices {}

Notices is jobs.Queue {
  name = "notices"
  Value = Notice
}

pub fn add_jobs(edit router: backend.Router) {
  router.background(() => Notices {}.run_calls(database, :one_peer, send))
  router.background(() => jobs.every(database, "warn of short offers", 1h, warn_of_short_offers))
}

// Call this once the offer has been changed. The mail is saved with that change, or not at all.
pub fn tell(edit tx: Tx, db: State, offer_id: Str, news: News) {
  offer = db.offers.get(offer_id) else panic("an offer is never removed")
  occasion = Occasion {
    negotiator_id: offer.negotiator_id,
    posted_by: poster_of_call(db, offer),
    done_by: tx.user_id,
  }

  for user_id in audience.readers(tx.members.list().items, occasion) {
    Notices {}.add(edit tx, user_id, Notice { user_id, offer_id, news })
  }
}

fn poster_of_call(db: State, offer: Offer) -> Text? {
  :booked(hour) | :canceled(hour) = offer.status else return none
  db.hours.get(hour)?.posted_by else panic("an hour that has a call stays posted")
}

// Only the clock can leave an offer short, and only as an hour begins.
fn warn_of_short_offers(edit db: State, edit tx: Tx) {
  for id, _ in db.board.offers {
    if db.board.spare(id, tx.now) < 0 and db.board.spare(id, db.warned_at) >= 0 {
      tell(edit tx, db, id, :short)
    }
  }

  db.warned_at = tx.now
}

// If this fails, it's called again later.
fn send(job: jobs.Job<Notice>) {
  Notice { user_id, offer_id, news } = job.value
  member = database.members().get(user_id) else return
  if member.disabled { return }

  address = smtp.Address.parse_international(member.name)
    else fail jobs.give_up(error.other("that address can't be mailed"))
  mailer = mail_settings.mailer()
  link: Href = "{mail_settings.site_url()}/offers/{offer_id}"
  message = smtp.Mail {
    sender: smtp.Mailbox { name: "Times to Offer", address: mailer.sender },
    to: [smtp.Mailbox { name: "", address }],
    subject: news.subject,
    text: "{news.subject}:\n\n{link}\n",
  }

  jobs.require_sent(mail.try_send_smtp(mailer.relay, job.idempotency_key, message))
}
