# Times to Offer the Customer

A calendar that lets contract negotiators offer customers overlapping choices of a lawyer's time, and still have an hour left for each.

The lawyer posts hours. A negotiator picks a few for a customer, copies a message that has them in the customer's time zone, and later confirms the one that was chosen or withdraws the offer. Or they make the offer a private link, where the customer sees which hours are left and books one, or asks for other times, without signing in. Offers that share a free hour are *rivals*, and every offer has to have more free hours than rivals. A booking that takes one of an offer's hours also removes one of its rivals, so that stays true however the customers choose. Only the clock can break it, as hours go by, and then the app warns the negotiator on the page and by mail. Until they've added hours, a rival's customer can take the last one that theirs had, and they're mailed if that happens. When a call is canceled, its hour goes back to the offers that lost it, except where that would leave one short. NOTES.md lists the rest of the mail.

It has two limits that you may meet:
- The search for a customer's time zone knows only zones' names, so India's is found by "Kolkata", and not by "India" or "Mumbai".
- A person's name can't be changed once they've joined.

## Starting it

    ADMIN_EMAIL=you@example.com ADMIN_PASSWORD=choose-a-password stet run --watch

Sign in at http://127.0.0.1:8081. An admin can do everything, and invites the lawyer and the negotiators from People. `stet run` prints the mail that it would send. That command and the tests need Node 22.15 or later.

    stet prove             # proves the claims
    stet test --scripts    # runs the tests, some of which need Chromium and Python

## What's proved, and what's tested

An hour is *free* if it's posted, isn't booked and hasn't begun. An offer is *covered* if it has more free hours than rivals, and otherwise it's *short*. "Every change" means anything that the server saves, including by code that's added later.

| The guarantee and calls | How it's held |
|-|-|
| A new offer is covered, and nothing that anyone does makes a covered offer short. Only the clock can | Proved for every change |
| The hours that are counted for an offer are free, and were offered to its customer. Every open offer is counted | Proved for every change |
| So after any change, a customer whose offer was covered and is still open has a free hour | Proved |
| Nobody can make a short offer need more hours than it did, though a rival may book its last one. It only gets new hours if they cover it | Proved for every change |
| No hour has two calls, and an hour that has one stays posted | Proved for every change, and tested with races and crashes |
| A call is booked only at a free hour that its customer was offered, and that their offer still had | Proved for every change |
| A negotiator who confirms one of their offer's free hours gets it, and anyone who confirms a booked hour is refused. They can always withdraw their open offer. They, the lawyer or an admin can cancel its call until it begins | Proved of confirming, withdrawing and canceling |
| Any other request that the rules allow is accepted and does what it asks, as with a new offer, a change of hours, or posting and taking back | Tested against a model |
| An offer ends once. Its call can only be canceled before it begins, and keeps its hour in the record | Proved for every change |
| A booking records just which offers lost its hour, and that record never changes | Proved of booking. That it names no other offer, and never changes, is proved for every change |
| Canceling a call gives its hour only to open offers that lost it to that call, haven't dropped it and have fewer than 24 free hours. Each of those gets it, unless it or another that has got it would then be short. The other offers lose no hour, and still want other times if they did | Proved of canceling. That a dropped hour is recorded as dropped, and that the oldest offers are tried first, is only tested |
| An offer stops wanting other times when it ends, and otherwise only by gaining an hour | Proved for every change. That adding an hour does stop it is only tested |

| Who may do what | How it's held |
|-|-|
| Only the lawyer or an admin posts hours or takes them back. Nobody makes an offer in another's name, or takes over an offer or its customer | Proved for every change |
| Only its negotiator or an admin changes, confirms or withdraws an offer, with these exceptions. The lawyer may cancel its call. It loses an hour that's booked or taken back, and may get one back from a canceled call. While it has a link, it may be booked in the customer's name, or marked as wanting other times | Proved for every change |
| Only its negotiator or an admin makes, replaces or turns off an offer's link, and one is only made for an open offer | Proved for every change |
| A visitor needs an offer's present link to see it, book it or ask for other times. A link books only that offer's free hours, and the other offers lose nothing but the hour that's booked | Proved of those three requests, given that a link's code matches its saved hash. That a replaced or made-up code doesn't match is tested, and rests on SHA-256 and 128 random bits |
| Only the lawyer or an admin sets someone else's name | Checked on every change |
| Nobody joins by an invitation whose last sender has since been disabled or demoted, unless it was sent before the app recorded senders | Tested against a model, and with races. The compiler checks that only the mutations that see to this invite, disable or give roles. That a recorded sender is whoever sent it is checked on every change |
| Visitors without a link see nothing, the lawyer makes no offers, and only admins give roles | Tested |

| Who sees what | How it's held |
|-|-|
| No negotiator learns who another's customer is | Proved of what the server sends for the calendar, an offer's screen and the list of offers. That a refused change doesn't give it away is only tested |
| Only its negotiator or an admin is shown an offer's link | Proved of the function that fetches the link for the offer's screen. That it shows nowhere else is only tested |
| A link shows its own offer's negotiator, status and free hours, and no other customer's name, note or time zone | Proved of what the server sends for its page. That its refusals give nothing away is only tested |
| A link shows its own customer's time zone, but not their name or the note for the lawyer | Only tested, since the proof allows any text in the time zone's place |
| Only the lawyer and admins see email addresses, who is disabled, or that someone else's customer wants other times | Tested |
| A call's mail goes to every lawyer, or to every admin if no lawyer can sign in. An offer's goes to its negotiator, or to every admin if the negotiator is disabled. Those who can't sign in or know already are left out, and no other negotiator gets it | Proved of the function that chooses a mail's readers, which lists each of them once. That it's asked once for each event, and told the right facts, is only tested against a model. Passing on a mail whose reader is disabled while it waits is only tested |
| The admins are mailed of each open offer and each coming call of someone who is disabled, and staff see those marked | Tested, and all but the open offers' marks against a model |
| No mail names a customer, or has their link | The compiler checks that the code that writes a mail doesn't call the functions that fetch a customer or a link. What's passed to that code is only tested |

The rules that are proved for every change are also checked as each change is saved. Some proofs need the saved data to be valid, so the server checks what another release left, and won't start if it isn't.

The proofs trust Stet's libraries for who is signed in, what the time is, and saving each change whole and one at a time. They don't cover:
- The page, including how it words a time. Page tests read back its figures and lists. That no two hours read the same is tested for every zone, around each change of its clocks in 2027.
- That a signed-in person's screens are sent the right hours and offers, which is tested.
- That a mail arrives. One is given up if the relay refuses it for good or is down for three days, and can arrive twice if the server stops just as the relay takes it.
- How long a reply takes, or a request that panics, which saves nothing.

There are three models. src/guarantee.tests has two negotiators, the lawyer and an admin take generated steps, and compares each verdict, the posted hours, the offers, their links and the calls with a plain model's. src/mail_model.tests does the same for the mail, as people also change roles and are disabled, and src/invitations.tests for who may join.

## Reading the code

- NOTES.md has the rules, who may do what, and who is mailed.
- share/board.stet has the guarantee's sums, which the server and the page both use. share/board_proofs.stet shows why they work.
- src/ is the server. Start at state.stet, for the data and its rules, and access.stet. state_proofs.stet says which rows are valid, and privacy.stet proves that customers stay hidden. notices.stet sends the mail, and audience.stet says to whom. links.stet makes an offer's link, and by_link.stet is all that its holder can do.
- site/src/ is the page, which starts in app.stet. Its tests are src/*_page.tests, and times.tests for how an hour is worded.

The page uses Stet's look, data table, dialogs, toasts, menus, combobox, avatars and icons. The week is a plain table and not a data table, since its cells are places in time and not records to sort. Picked hours aren't a MultiSelect, since they're chosen on the calendar and not by typing. There are no tooltips, so that a phone shows all that a desktop does, and no screen needed tabs or shortcuts.

## Putting it online
Stet's pages are experimental, and `stet doc KNOWN.pages` lists their known bugs.

For a hosting service, run `stet release --verify --target x86_64-linux-gnu` and then `stet deploy docker`, which adds a Dockerfile and out/backup. Ship everything in out/, and give it these settings. `stet doc DEPLOY BACKUPS` has the rest.
- HOST=0.0.0.0 serves other machines, and PORT is 8080 by default. HOSTS lists the names that people call it by, separated by commas, such as notes.example.com or a router's nas.lan or nas.fritz.box. The server refuses any other, apart from an address or a local name such as localhost.
- STET_BEHIND_PROXY=https says that a proxy in front of it handles TLS. With no proxy, as on a local network, set it to `none`. Passwords and cookies then travel unencrypted.
- DATA is the folder that it saves in, which has to be on a disk that lasts. After the first start, set DATA_THERE=1, so that it won't start empty if that disk is missing. Back it up with `out/backup --from FOLDER --to NEW_FOLDER`, and never with cp.
- ADMIN_EMAIL and ADMIN_PASSWORD add an admin. Use an address that's yours, since its mail can reset the password. If no admin can sign in, a new address adds another. Admins can demote or disable each other.
- SMTP is the mail relay's HOST:PORT, and SMTP_LOGIN is user:password@HOST if it needs a login. MAIL_FROM is the sender's address, and SITE_URL is where a mail's links lead, and a customer's too.
- A customer has to be able to reach SITE_URL, and its /choose page and /_calls/, with no proxy's sign-in in the way. Their links are saved as they are, so whoever can read DATA or a backup can use them.
