// Mails people what they might not notice in time. A mail has a link to its offer, and never the
// customer's name, which stays behind the sign-in.
import error
import json { Json }
import smtp
import server/backend
import server/jobs
import server/mail
import server/members { Member }
import server/saved_state { Tx }
import ./access
import ./audience { Occasion }
import ./mail_settings
import ./state { Offer, State, database }

pub type News =
  | short
  | booked
  | withdrawn
  | canceled
  | taken_back
  | ran_out
  | left_behind
  | other_times
  | given_back
  | call_left_behind

fn News.is_call(self) -> Bool { self is :booked | :canceled }

// An admin is standing in if the offer's negotiator is disabled.
table subject_of(news: News, is_standing_in: Bool) -> Str {
  :short            | false => "Your offer needs another hour"
  :short            | true  => "A disabled colleague's offer needs another hour"
  :booked           | false => "A contract call has been booked"
  :booked           | true  => "A contract call has been booked for a disabled colleague's offer"
  :withdrawn        | false => "Your offer has been withdrawn"
  :withdrawn        | true  => "A disabled colleague's offer has been withdrawn"
  :canceled         | false => "A contract call has been canceled"
  :canceled         | true  => "A contract call has been canceled for a disabled colleague's offer"
  :taken_back       | false => "An hour in your offer has been taken back"
  :taken_back       | true  => "An hour in a disabled colleague's offer has been taken back"
  :ran_out          | false => "Your offer has no hours left"
  :ran_out          | true  => "A disabled colleague's offer has no hours left"
  :left_behind      | _     => "A disabled colleague's offer is still open"
  :other_times      | false => "Your customer needs other times"
  :other_times      | true  => "The customer of a disabled colleague's offer needs other times"
  :given_back       | false => "An hour is back in your offer"
  :given_back       | true  => "An hour is back in a disabled colleague's offer"
  :call_left_behind | _     => "A disabled colleague's call is still booked"
}

data Notice {
  user_id: Text,
  offer_id: Text,
  news: News,
  is_standing_in: Bool = false,
  aware: List<Text> = [],  // Those who did it, and all who are being mailed of it.
}

Notice is Json { is_saved = true }

data Notices {}

Notices is jobs.Queue {
  name = "notices"
  Value = Notice
}

pub fn add_jobs(edit router: backend.Router) {
  router.background(() => Notices {}.run(database, :one_peer, send, pass_on))
  router.background(() => jobs.every(database, "warn of short offers", 1h, warn_of_short_offers))
}

// Call this once the offer has been changed. The mail is saved with that change, or not at all.
pub fn tell(edit tx: Tx, db: State, offer_id: Str, news: News) {
  // Whoever disables a negotiator may not know that they have open offers or calls.
  doer: Text? = if news is :left_behind | :call_left_behind { none } else { tx.user_id }
  tell_all_but(doer, edit tx, db, offer_id, news)
}

// `doer` is none for what's done by a link, whoever is signed in on that browser.
pub fn tell_all_but(doer: Text?, edit tx: Tx, db: State, offer_id: Str, news: News) {
  offer = db.offers.get(offer_id) else panic("an offer is never removed")
  occasion = Occasion {
    negotiator: member_with(tx, offer.negotiator_id),
    is_call: news.is_call(),
    posted_by: poster_of_call(db, offer),
    aware: if doer is some(user_id) { [user_id] } else { [] },
  }

  queue_mail(edit tx, occasion, offer_id, news)
}

// Someone may be disabled while their mail is waiting. If it's their own offer's, or a call's, it
// then goes to whoever should now hear of it and hasn't.
fn pass_on(edit db: State, edit tx: Tx, notice: Notice, was_sent: Bool) {
  if was_sent { return }
  Notice { user_id, offer_id, news, .. } = notice
  offer = db.offers.get(offer_id) else panic("an offer is never removed")

  // An earlier release only listed who is aware in the negotiator's mail.
  may_pass_on = offer.negotiator_id == user_id or (news.is_call() and not notice.aware.is_empty())
  if not may_pass_on { return }

  aware = db.aware.get((offer_id, news.name)) else notice.aware
  occasion = Occasion {
    negotiator: member_with(tx, offer.negotiator_id),
    is_call: news.is_call(),
    posted_by: none,
    aware: aware.filter(other => other != user_id),
  }

  now_aware = queue_mail(edit tx, occasion, offer_id, news)
  if news.is_call() { db.aware.put((offer_id, news.name), now_aware) }
}

// Returns all who are then aware.
fn queue_mail(edit tx: Tx, occasion: Occasion, offer_id: Str, news: News) -> ignorable List<Text> {
  readers = audience.readers(tx.members.list().items, occasion).into_list()
  aware = occasion.aware + readers
  for user_id in readers {
    is_standing_in = occasion.has_stand_in(member_with(tx, user_id))
    Notices {}.add(edit tx, user_id, Notice {
      user_id,
      offer_id,
      news,
      is_standing_in,
      aware: copy aware,
    })
  }

  aware
}

fn member_with(tx: Tx, id: Str) -> Member {
  tx.members.get(id) else panic("nobody who has signed in is removed")
}

fn poster_of_call(db: State, offer: Offer) -> Text? {
  :booked(hour) | :canceled(hour) = offer.status else return none
  db.hours.get(hour)?.posted_by else panic("an hour that has a call stays posted")
}

// Only the clock can leave an offer short, and only as an hour begins.
fn warn_of_short_offers(edit db: State, edit tx: Tx) {
  for id, _ in db.board.offers {
    if db.board.spare(id, tx.now) < 0 and db.board.spare(id, db.warned_at) >= 0 {
      tell(edit tx, db, id, :short)
    }
  }

  db.warned_at = tx.now
}

// Returns false if its reader can no longer sign in. If this fails, it's called again later.
fn send(job: jobs.Job<Notice>) -> Bool {
  claim never uses access.customer
  claim never uses access.link_code

  Notice { user_id, offer_id, news, is_standing_in, .. } = job.value
  member = database.members().get(user_id) else return false
  if member.disabled { return false }

  address = smtp.Address.parse_international(member.name)
    else fail jobs.give_up(error.other("that address can't be mailed"))
  mailer = mail_settings.mailer()
  link: Href = "{mail_settings.site_url()}/offers/{offer_id}"
  subject = subject_of(news, is_standing_in)
  message = smtp.Mail {
    sender: smtp.Mailbox { name: "Times to Offer", address: mailer.sender },
    to: [smtp.Mailbox { name: "", address }],
    subject,
    text: "{subject}:\n\n{link}\n",
  }

  jobs.require_sent(mail.try_send_smtp(mailer.relay, job.idempotency_key, message))
  true
}
