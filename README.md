# Times to Offer the Customer

This is a calendar for contract negotiators who share one lawyer. It lets them offer the same hours to several customers at once, and still have an hour left for each.

The lawyer posts the hours that are available for calls. A negotiator picks a few to offer a customer, and later confirms the one that was chosen or withdraws the offer. A negotiator can also send a private link, where the customer books an hour or asks for other times without signing in.

## How the guarantee works

An hour is *free* if it's posted, isn't booked and hasn't begun. Two open offers are *rivals* if they share a free hour. An offer is *covered* if it has more free hours than rivals, and otherwise it's *short*.

The app refuses any change that would make an offer short. Each rival can book only one hour, so a covered offer has one left however the other customers choose.

Only the clock can make an offer short, as its hours go by. The offer then stays open, and the app warns its negotiator on the page and by mail. Until they add hours, a rival's customer can take its last one.

## Try it

You need Stet, and Node 22.15 or later. Start the server from this folder:

    ADMIN_EMAIL=you@example.com ADMIN_PASSWORD=choose-a-password stet run

It saves its data in data/, and prints each mail in the terminal instead of sending it.

1. **Sign in.** Open http://127.0.0.1:8080, and sign in as `you@example.com` with the password `choose-a-password`. You're an admin, who can do everything, so here you'll stand in for the lawyer.
2. **Invite a colleague.** On People, enter the name `Ann` and the email `ann@example.com`, leave her role as negotiator, and press Invite. The terminal prints her invitation, among its log of requests. Copy the link in it, which begins with `http://127.0.0.1:8080/reset#`.
3. **Post hours.** On Calendar, press "Post hours" and then "Post them". That posts 9:00, 10:00 and 11:00 on each weekday of the next two weeks.
4. **Join as Ann.** Open that link in a private window. Enter the password `a-long-password`, press "Set password" and then "Sign in with it", and sign in as `ann@example.com`. Stay in that window from here on.
5. **Make an offer.** Press "New offer", and go to the next week with the right arrow. Pick Monday's 9:00 and 10:00, enter `Acme` as the customer, and press "Make the offer". The offer's screen has a message that you could paste into an email to Acme.
6. **Make another that shares an hour.** Go back to Calendar, and in the same way offer that Monday's 10:00 and 11:00 to `Birch`. Its screen says "2 free hours, 1 rival" and "Covered".
7. **Confirm one.** Suppose that Acme chooses 10:00. On Calendar, open Acme's offer, press Confirm beside 10:00, and then press "Book it". The call is now listed on Calls, and the terminal prints the mail that tells you of it.
8. **See what's left.** On Calendar, open Birch's offer. Its 10:00 says "Booked by Ann", and it still has 11:00.

NOTES.md has the rest of the rules, including who may do what and who is mailed.

## Two limits

- The search for a customer's time zone knows only zones' names, so India's is found by "Kolkata", and not by "India" or "Mumbai".
- A person's name can't be changed once they've joined.

## What's proved, and what's only tested

A proof covers every input, and a test covers only the cases that it tries.

    stet prove             # proves the claims
    stet test --scripts    # runs the tests, some of which need Chromium and Python

### What you can rely on

The first three are proved of every change that the server saves, including by code that's added later.

- **A customer whose offer is covered keeps a choice.** A new offer is covered, and nothing that anyone does makes a covered offer short. Every open offer is counted, and only with hours that are free and were offered to its customer.
- **No hour is booked twice.** A call is only booked at a free hour that its offer still has, and that hour stays posted while it has the call.
- **No negotiator can take over another's offer,** or make one in their name.
- **The first to confirm an hour gets it.** It's proved that a negotiator who confirms one of their offer's free hours gets it, and that anyone who confirms a booked hour is refused.
- **No negotiator is shown who another's customer is.** That's proved of what the server sends for the calendar, an offer's screen and the list of offers. That a refusal doesn't give it away is only tested.

### What else is proved

These also hold for every change:
- Nobody can make a short offer need more hours than it did, and it only gets new hours if they cover it.
- An offer ends once. Its call can only be canceled before it begins, and keeps its hour in the record.
- Only the lawyer or an admin posts hours or takes them back.
- Only its negotiator or an admin changes an offer or its customer, with these exceptions. The lawyer may cancel its call. It loses an hour that's booked or taken back, and may get one back from a canceled call. While it has a link, it may be booked in the customer's name, or marked as wanting other times.
- Only its negotiator or an admin makes, replaces or turns off an offer's link, and one is only made for an open offer.
- An offer stops wanting other times when it ends, and otherwise only by gaining an hour. That adding an hour does stop it is only tested.

These are proved of the requests or functions that do the job:
- A negotiator can always withdraw their open offer. They, the lawyer or an admin can cancel its call until it begins.
- A booking records just which offers lost its hour. Canceling gives the hour only to those that are open, still list it and have fewer than 24 free hours. Each of those gets it, unless it or another that has got it would then be short. That a dropped hour leaves the list, and that the oldest offers are tried first, is only tested.
- A visitor needs a code that matches an offer's link to see it, book it or ask for other times. A link books only that offer's free hours, and the other offers lose nothing but the hour that's booked. That a replaced or made-up code doesn't match is only tested, and rests on SHA-256 and 128 random bits.
- A link shows its own offer's negotiator, status and free hours, and nothing of another customer. That it hides its own customer's name and note, and that its refusals give nothing away, is only tested.
- The function that fetches a link for an offer's screen gives it only to its negotiator or an admin. That it shows nowhere else is only tested.
- The function that chooses a mail's readers picks the offer's negotiator, or every admin if the negotiator is disabled. For a call it also picks every lawyer, or every admin if no lawyer can sign in. It leaves out any other negotiator, and those who can't sign in or know already. That it's asked once for each event, and told the right facts, is only tested.

### What's only tested

- Any other request that the rules allow is accepted and does what it asks, such as a new offer, a change of hours, or posting and taking back.
- The screens are sent the right hours and offers, and show them correctly. No two hours read the same, which is tried in every zone around each change of its clocks in 2027.
- Visitors without a link see nothing, the lawyer makes no offers, and only admins give roles. Only the lawyer and admins see email addresses, who is disabled, or that someone else's customer wants other times.
- An invitation ends when its last sender is disabled or demoted. Each change is also checked, as it's saved, for recording the true sender, and for setting someone else's name only if the lawyer or an admin made it.
- The admins are mailed of what a disabled person leaves behind, and a mail is passed on if its reader is disabled while it waits.
- No mail names a customer or has their link. The compiler also checks that the code that writes a mail doesn't call the functions that fetch those.

Three of the tests take generated steps, and compare the server with a plain model. They're src/guarantee.tests for hours, offers, links and calls, src/mail_model.tests for the mail, and src/invitations.tests for who may join. Other tests race two requests, or crash the server as it books a call.

### What isn't promised

The proofs trust Stet's libraries for who is signed in, what the time is, and saving each change whole and one at a time. Some need the saved data to be valid, so the server checks what another release left, and won't start if it isn't. They say nothing of how long a reply takes, or of a request that panics, which saves nothing.

A mail is given up if the relay refuses it for good or is down for three days. It can arrive twice if the server stops just as the relay takes it.

## Putting it online

Stet's web pages are still experimental.

For a hosting service, run `stet release --verify --target x86_64-linux-gnu` and then `stet deploy docker`, which adds a Dockerfile and out/backup. `stet help deploy` lists the other kinds of host. Ship everything in out/, and give it these settings:
- HOST=0.0.0.0 serves other machines, and PORT is 8080 by default. HOSTS lists the names that people call it by, separated by commas, such as notes.example.com or a router's nas.lan or nas.fritz.box. The server refuses any other, apart from an address or a local name such as localhost.
- STET_BEHIND_PROXY=https says that a proxy in front of it handles TLS. With no proxy, as on a local network, set it to `none`. Passwords and cookies then travel unencrypted.
- DATA is the folder that it saves in, which has to be on a disk that lasts. After the first start, set DATA_THERE=1, so that it won't start empty if that disk is missing. Back it up with `out/backup --from FOLDER --to NEW_FOLDER`, and never with cp.
- ADMIN_EMAIL and ADMIN_PASSWORD add an admin. Use an address that's yours, since its mail can reset the password. If no admin can sign in, a new address adds another. Admins can demote or disable each other.
- SMTP is the mail relay's HOST:PORT, and SMTP_LOGIN is user:password@HOST if it needs a login. MAIL_FROM is the sender's address, and SITE_URL is where a mail's links lead, and a customer's too.
- A customer has to be able to reach SITE_URL, and its /choose page and /_calls/, with no proxy's sign-in in the way. Their links are saved as they are, so whoever can read DATA or a backup can use them.

## Reading the code

- share/board.stet has the guarantee's sums, which the server and the page both use. share/board_proofs.stet shows why they work.
- src/ is the server. Start at state.stet, which has the tables and lists their rules, and access.stet, which says who may do what. The rules themselves are in state_offer_rules.stet, state_access_rules.stet and state_invariants.stet.
- notices.stet sends the mail, and audience.stet says to whom. links.stet makes an offer's link, and by_link.stet is all that its holder can do. privacy.stet proves that customers stay hidden.
- site/src/ is the page, which starts in app.stet. Its tests are src/*_page.tests, and times.tests for how an hour is worded. With `stet run --watch`, the page at http://127.0.0.1:8081 follows your edits.

The page uses Stet's look, data table, dialogs, toasts, menus, combobox, avatars and icons. The week is a plain table and not a data table, since its cells are places in time and not records to sort. Picked hours aren't a MultiSelect, since they're chosen on the calendar and not by typing. There are no tooltips, so that a phone shows all that a desktop does, and no screen needed tabs or shortcuts.
