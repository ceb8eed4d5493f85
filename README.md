# Times to Offer the Customer

A calendar that lets contract negotiators offer customers overlapping choices of a lawyer's time, and still have an hour left for each.

The lawyer posts hours. A negotiator picks a few for a customer, copies a message that has them in the customer's time zone, and later confirms the one that was chosen or withdraws the offer. Or they make the offer a private link, where the customer sees which hours are left and books one, or asks for other times, without signing in. Offers that share a free hour are *rivals*, and every offer has to have more free hours than rivals. A booking that takes one of an offer's hours also removes one of its rivals, so that stays true however the customers choose. Only the clock can break it, as hours go by, and then the app warns the negotiator on the page and by mail. Until they've added hours, a rival's customer can take the last one that theirs had, and they're mailed if that happens. When a call is canceled, its hour goes back to the offers that lost it, except where that would leave one short. NOTES.md lists the rest of the mail.

## Starting it

    ADMIN_EMAIL=you@example.com ADMIN_PASSWORD=choose-a-password stet run --watch

Sign in at http://127.0.0.1:8081. An admin can do everything, and invites the lawyer and the negotiators from People. `stet run` prints the mail that it would send. That command and the tests need Node 22.15 or later.

    stet prove             # proves the claims
    stet test --scripts    # runs the tests, some of which need Chromium and Python

## What's proved, and what's tested

| Rule | How it's held |
|-|-|
| A new offer has more free hours than rivals, and nothing that anyone does takes that away from an offer. One that the clock has left short is never made shorter, and is only given new hours if it then has enough | Proved for every change |
| The hours that are counted for an offer are posted and unbooked, and were offered to its customer. Every open offer is counted | Proved for every change |
| So a customer whose offer was covered still has such an hour after any change that leaves it open | Proved |
| No hour has two calls, and an hour that has one stays posted | Proved for every change, and tested with races and crashes |
| A call is booked only at an hour that was posted, unbooked and still to come, that its customer was offered, and that their offer still held | Proved for every change |
| A negotiator who confirms an hour that their offer still has gets it, and anyone who confirms a booked hour is refused. They can always withdraw their open offer, and they, the lawyer or an admin can cancel its call until it begins | Proved of those three mutations |
| Any other request that the rules allow is accepted and does what it asks, as with a new offer, a change of hours, or posting and taking back | Tested against a model |
| An offer ends once. Its call is canceled only before it begins, and at the hour that it was booked for | Proved for every change |
| An offer is only recorded as losing an hour to a call if it had that hour at the booking, and that record never changes | Proved for every change. That none is left out is proved of the one function that books |
| Canceling a call gives its hour only to open offers that lost it to that call, haven't dropped it and have fewer than 24 free hours. Each of those gets it, unless it or another that has got it would then be short. The other offers lose no hour, and keep their status and their mark | Proved of that mutation. That the oldest are tried first is tested |
| Only the lawyer or an admin posts hours or takes them back. Nobody makes an offer in another's name, or takes over an offer or its customer | Proved for every change |
| Only its negotiator or an admin changes, confirms or withdraws an offer. The lawyer may cancel its call, it loses an hour that's booked or taken back, and it may get back one that it lost to a call, as that's canceled. While it has a link, it may also be booked in the customer's name, or marked as wanting other times | Proved for every change |
| Only its negotiator or an admin makes, replaces or turns off an offer's link, and one is only made for an open offer | Proved for every change |
| Nobody else is shown a link | Proved of the one function that can read a saved link's code. What becomes of the code after that is tested |
| Only an offer's present link shows it, books it or asks for other times. It books just that offer's free hours, edits no other offer, and takes no hour from the others but the one that's booked | Proved of the link's query and its two mutations. A link counts as present if its code has the saved hash. That a replaced or made-up code doesn't is tested, and rests on SHA-256 and 128 random bits |
| A link shows its own offer's negotiator, status and free hours, and nobody's customer's name or note | Proved of its query. That its refusals give nothing away, and that it shows the right time zone, is tested |
| An offer stops wanting other times when it ends, and otherwise only by gaining an hour | Proved for every change. That adding an hour does end the mark, and that other negotiators don't see it, is tested |
| No negotiator learns who another's customer is | Proved of the one function that can read a customer, and of the replies and refusals of the three queries that show offers. That a mutation's refusal doesn't give it away is tested |
| A call's mail goes to every lawyer, and an offer's to its negotiator, or to every admin if the negotiator is disabled. Those who can't sign in or know already are left out, and no other negotiator gets it | Proved of the function that chooses a mail's readers, which lists each of them once. That it's asked once for each event, and told the right facts, is only tested against a model |
| No mail names a customer, or has their link | The compiler checks that the code that writes a mail can't call the functions that give a customer's name or a link's code. What's passed to that code is tested |
| Only staff set someone else's name | Checked on every change |
| Only staff see email addresses or who is disabled, visitors without a link see nothing, the lawyer makes no offers, and only admins give roles | Tested |

"Every change" includes any mutation or job that's added later. Those rules are also checked as each change is saved. Some of the proofs rest on the saved rows being valid, so a server tests the rows that another release left, and won't start if they aren't.

The proofs take the word of Stet's libraries for who is signed in and what the time is, and that changes are saved whole and one at a time. They don't cover a call that panics, which saves nothing, or how long a reply takes. Nothing is proved about the page, or that a mail arrives, or that a query shows the right rows. A mail can arrive twice if the server stops just as the relay takes it. Page tests read back their figures and lists. src/guarantee.tests has two negotiators, the lawyer and an admin take generated steps, and compares each verdict, the posted hours, the offers, their links and the calls with a plain model's. src/mail_model.tests does the same for the mail, as people also change roles and are disabled.

## Reading the code

- NOTES.md has the rules, who may do what, and who is mailed.
- share/board.stet has the guarantee's sums, which the server and the page both use. share/board_proofs.stet shows why they work.
- src/ is the server. Start at state.stet, for the data and its rules, and access.stet. state_proofs.stet says which rows are valid, and privacy.stet proves that customers stay hidden. notices.stet sends the mail, and audience.stet says to whom. links.stet makes an offer's link, and by_link.stet is all that its holder can do.
- site/src/ is the page, which starts in app.stet. Its tests are src/*_page.tests.

The page uses Stet's look, data table, dialogs, toasts, menus, combobox, avatars and icons. The week is a plain table and not a data table, since its cells are places in time and not records to sort. Picked hours aren't a MultiSelect, since they're chosen on the calendar and not by typing. There are no tooltips, so that a phone shows all that a desktop does, and no screen needed tabs or shortcuts.

## Putting it online
Stet's pages are experimental, and `stet doc KNOWN.pages` lists their known bugs.

For a hosting service, run `stet release --verify --target x86_64-linux-gnu` and then `stet deploy docker`, which adds a Dockerfile and out/backup. Ship everything in out/, and give it these settings. `stet doc DEPLOY BACKUPS` has the rest.
- HOST=0.0.0.0 serves other machines, and PORT is 8080 by default. HOSTS lists the names that people call it by, separated by commas, such as notes.example.com or a router's nas.lan or nas.fritz.box. The server refuses any other, apart from an address or a local name such as localhost.
- STET_BEHIND_PROXY=https says that a proxy in front of it handles TLS. With no proxy, as on a local network, set it to `none`. Passwords and cookies then travel unencrypted.
- DATA is the folder that it saves in, which has to be on a disk that lasts. After the first start, set DATA_THERE=1, so that it won't start empty if that disk is missing. Back it up with `out/backup --from FOLDER --to NEW_FOLDER`, and never with cp.
- ADMIN_EMAIL and ADMIN_PASSWORD add an admin. Use an address that's yours, since its mail can reset the password. If no admin can sign in, a new address adds another. Admins can demote or disable each other.
- SMTP is the mail relay's HOST:PORT, and SMTP_LOGIN is user:password@HOST if it needs a login. MAIL_FROM is the sender's address, and SITE_URL is where a mail's links lead, and a customer's too.
- A customer has to be able to reach SITE_URL, and its /choose page and /_calls/, with no proxy's sign-in in the way. Their links are saved as they are, so whoever can read DATA or a backup can use them.
