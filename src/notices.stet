// Mails people what they might not notice in time. A mail has a link to its offer, and never the
// customer's name, which stays behind the sign-in.
import error
import json { Json }
import smtp
import server/backend
import server/jobs
import server/mail
import server/members { Member }
import server/saved_state { Tx }
import ../share/left_behind { LeftBehind }
import ./access
import ./audience { Occasion }
import ./mail_settings
import ./state { Aware, State, database }

pub type News =
  | short
  | booked
  | withdrawn
  | canceled
  | taken_back
  | ran_out
  | offer_left_behind
  | other_times
  | given_back
  | call_left_behind

pub News is Json { offer_left_behind as "left_behind" }

fn News.is_call(self) -> Bool { self is :booked | :canceled }

// An admin is standing in if the offer's negotiator is disabled.
table subject_of(news: News, is_standing_in: Bool) -> Str {
  :short             | false => "Your offer needs another hour"
  :short             | true  => "A disabled colleague's offer needs another hour"
  :booked            | false => "A contract call has been booked"
  :booked            | true  => "A contract call has been booked for a disabled colleague's offer"
  :withdrawn         | false => "Your offer has been withdrawn"
  :withdrawn         | true  => "A disabled colleague's offer has been withdrawn"
  :canceled          | false => "A contract call has been canceled"
  :canceled          | true  => "A contract call has been canceled for a disabled colleague's offer"
  :taken_back        | false => "An hour in your offer has been taken back"
  :taken_back        | true  => "An hour in a disabled colleague's offer has been taken back"
  :ran_out           | false => "Your offer has no hours left"
  :ran_out           | true  => "A disabled colleague's offer has no hours left"
  :offer_left_behind | _     => "A disabled colleague's offer is still open"
  :other_times       | false => "Your customer needs other times"
  :other_times       | true  => "The customer of a disabled colleague's offer needs other times"
  :given_back        | false => "An hour is back in your offer"
  :given_back        | true  => "An hour is back in a disabled colleague's offer"
  :call_left_behind  | _     => "A disabled colleague's call is still booked"
}

// One mail, which is saved until it has been sent.
data Notice {
  user_id: Text,  // Its reader.
  offer_id: Text,
  news: News,
  is_standing_in: Bool = false,
  aware: Aware = [],  // As of when it was queued.
}

Notice is Json { is_saved = true }

data Notices {}

Notices is jobs.Queue {
  name = "notices"
  Value = Notice
}

pub fn add_jobs(edit router: backend.Router) {
  router.background(() => Notices {}.run(database, :one_peer, send, pass_on))
  router.background(() => jobs.every(database, "warn of short offers", 1h, warn_of_short_offers))
}

// ## Telling

// Mails everyone whom the news concerns, apart from `except`, who did it and so knows already. Call
// this once the offer has been changed. The mail is saved with that change, or not at all.
pub fn tell(edit tx: Tx, db: State, offer_id: Str, news: News, except: Text?) {
  aware: Aware = if except is some(user_id) { [user_id] } else { [] }
  posted_by = if news.is_call() { poster_of_call(db, offer_id) } else { none }
  queue_mail(edit tx, db, offer_id, news, posted_by, aware)
}

// Nobody is left out, since whoever disables a negotiator may not know what they leave behind.
pub fn tell_of_left_behind(edit tx: Tx, db: State, left: LeftBehind) {
  for id in left.open_offers { tell(edit tx, db, id, :offer_left_behind, except: none) }
  for id in left.coming_calls { tell(edit tx, db, id, :call_left_behind, except: none) }
}

// Queues a mail for each reader who isn't aware yet, and returns all who then are.
fn queue_mail(
  edit tx: Tx,
  db: State,
  offer_id: Str,
  news: News,
  posted_by: Text?,
  aware: Aware,
) -> ignorable Aware {
  negotiator = member_with(tx, db.offer_with(offer_id).negotiator_id)
  occasion = Occasion { negotiator, is_call: news.is_call(), posted_by }
  readers = audience.readers(tx.members.list().items, occasion, aware).into_list()
  now_aware = aware + readers
  for user_id in readers {
    is_standing_in = occasion.has_stand_in(member_with(tx, user_id))
    notice = Notice { user_id, offer_id, news, is_standing_in, aware: copy now_aware }
    Notices {}.add(edit tx, user_id, notice)
  }

  now_aware
}

fn member_with(tx: Tx, id: Str) -> Member {
  tx.members.get(id) else panic("nobody who has signed in is removed")
}

fn poster_of_call(db: State, offer_id: Str) -> Text? {
  :booked(hour) | :canceled(hour) = db.offer_with(offer_id).status else return none
  db.hours.get(hour)?.posted_by else panic("an hour that has a call stays posted")
}

// Only the clock can leave an offer short, and only as an hour begins.
fn warn_of_short_offers(edit db: State, edit tx: Tx) {
  for id, _ in db.board.offers {
    if db.board.spare(id, tx.now) < 0 and db.board.spare(id, db.warned_at) >= 0 {
      tell(edit tx, db, id, :short, except: none)
    }
  }

  db.warned_at = tx.now
}

// ## Sending

// Returns false if its reader can no longer sign in. If this fails, it's called again later.
fn send(job: jobs.Job<Notice>) -> Bool {
  claim never uses access.customer
  claim never uses access.link_code

  Notice { user_id, offer_id, news, is_standing_in, .. } = job.value
  member = database.members().get(user_id) else return false
  if member.disabled { return false }

  address = smtp.Address.parse_international(member.name)
    else fail jobs.give_up(error.other("that address can't be mailed"))
  mailer = mail_settings.mailer()
  link: Href = "{mail_settings.site_url()}/offers/{offer_id}"
  subject = subject_of(news, is_standing_in)
  message = smtp.Mail {
    sender: smtp.Mailbox { name: "Times to Offer", address: mailer.sender },
    to: [smtp.Mailbox { name: "", address }],
    subject,
    text: "{subject}:\n\n{link}\n",
  }

  jobs.require_sent(mail.try_send_smtp(mailer.relay, job.idempotency_key, message))
  true
}

// ## Passing on

// A mail isn't sent if its reader was disabled while it waited. It's then dropped, or else its news
// is told again, to whoever should now hear of it and isn't aware.
fn pass_on(edit db: State, edit tx: Tx, notice: Notice, was_sent: Bool) {
  if was_sent or not notice.is_passed_on(db) { return }

  // Its reader never got it, so they're told after all if they're enabled in time.
  aware = notice.latest_aware(db).filter(other => other != notice.user_id)

  // Whoever posted a call's hour was only due a mail at the time, and a canceled call's hour may
  // have been taken back since.
  now_aware = queue_mail(edit tx, db, notice.offer_id, notice.news, posted_by: none, aware)
  if notice.aware_key() is some(key) { db.aware.put(key, now_aware) }
}

// The negotiator's mail is passed on, and so is anyone's about a call.
fn Notice.is_passed_on(self, db: State) -> Bool {
  db.offer_with(@offer_id).negotiator_id == @user_id or (@news.is_call() and @says_who_is_aware())
}

// Each mail that's queued now lists at least its reader. An earlier release only filled in the
// negotiator's, so passing on another that it left waiting could mail someone twice.
fn Notice.says_who_is_aware(self) -> Bool { not @aware.is_empty() }

// Another reader's mail of the same news may have been passed on since this one was queued.
fn Notice.latest_aware(self, db: State) -> Aware {
  key = @aware_key() else return @aware
  db.aware.get(key) else @aware
}

// Only a call's news is passed on from several readers, so no other needs a row in `State.aware`.
// It happens once to an offer, and these words are saved.
fn Notice.aware_key(self) -> (Text, Text)? {
  match @news {
    :booked => (@offer_id, "booked")
    :canceled => (@offer_id, "canceled")
    else => none
  }
}
