# Notes

## Open questions
None.

## Rules that always hold
An hour is *free* if it's posted, isn't booked and hasn't begun. Two open offers are *rivals* if they share a free hour. An offer is *covered* if it has more free hours than rivals, and otherwise it's *short*.

1. A new offer is covered, and so is one that has just been given another hour.
2. Nothing that anyone does leaves a covered offer short, or a short one shorter.
3. An hour has at most one call. The first to confirm it gets it, whether customer or negotiator.
4. A call is booked only for a free hour that its customer was offered.
5. An offer is booked or withdrawn once, and never reopens. A call may be canceled until it begins, and keeps its hour in the record.
6. Only the lawyer or an admin posts an hour or takes one back.
7. Nobody makes an offer in someone else's name, or takes one over. Only its negotiator or an admin changes, confirms or withdraws it, except that its customer may book it by its link, and anyone's canceling may give it back an hour.
8. No negotiator learns who another's customer is.
9. The board has every open offer and no other, with only hours that are posted, aren't booked and were offered to its customer. A call's hour stays posted.
10. Every lawyer who can sign in is mailed of each call that someone else books or cancels. If there's none, every admin is.
11. Nobody gets two mails about one offer for one event, and a refused change sends none.
12. No mail names a customer, or has a customer's link.
13. An offer has at most one link, which can't be guessed. Only its negotiator or an admin sees, makes, replaces or turns off that link.
14. A link reaches only its own offer. Its holder learns nothing of any customer's name or note, other offers or the rest of the calendar, and can only book one of its free hours or ask for other times.
15. Without an offer's present link, a visitor sees and changes nothing.
16. An hour only comes back to an offer that lost it to the call that's being canceled.
17. Canceling a call is never refused for another offer's sake.
18. Nobody joins by an invitation whose last sender has since been disabled or demoted, unless it was sent before the app kept track of senders.
19. Two different hours of one day never read the same.

| Who | May see | May do |
|-|-|-|
| A visitor | Nothing | Sign in, once they've been invited |
| Whoever has an offer's link | Its negotiator's name, its time zone, and its free hours or how it ended | Book one of those hours, or ask for other times |
| A negotiator | The calendar, their own offers, and who made each other open offer or call, with its hours | Make offers, and change, confirm, withdraw or cancel their own |
| The lawyer | Everything but other people's links | Post hours and take them back, cancel any call, invite or disable negotiators, and enable any negotiator, even one whom an admin disabled |
| An admin | Everything | All of that, for anyone's offer, and give out roles |

## Other rules
- There's one calendar. Everyone with the lawyer's role, such as an assistant, works on it.
- Hours begin on the hour in UTC, so they never overlap. Each person sees them in their device's time zone, which in India is at half past.
- A time that happens twice in the zone it's shown in is followed by its offset, as in "11:00 PM (UTC+3)", "1:00 AM (UTC+0)" or "1:30 AM (UTC-3:30)", even if only one of the two was offered. That goes wherever an hour is named, apart from the week's row headings.
- A customer's time zone is found by any part of its name, with underscores or with spaces.
- An hour can be posted up to 366 days ahead.
- An offer has at most 24 free hours.
- The lawyer can't take back an hour that has a call or that an offer needs, which includes any offer's last free hour, and is told whom to ask. Posting an hour again doesn't put it back in an offer.
- The clock may leave an offer short, and it then stays open. It's flagged from a day before.
- A short offer gets new hours only if they cover it. So one that needs two more can't be given just one, unless it also drops an hour that it shares.
- The first to confirm an hour gets it, even if it's a short offer's last.
- Taking back many hours at once skips those that are offered or booked.
- When someone is disabled or given a lower role, each unaccepted invitation that they were the last to send ends, as if withdrawn. Restoring them doesn't bring it back, and accounts that were accepted stay.
- A negotiator who is made a lawyer can still change, confirm or withdraw the offers that they made.
- A disabled negotiator's offers stay open and keep their hours, and only an admin changes them. The lawyer and admins see that the negotiator is disabled, on each such offer's screen and wherever it's listed. A lawyer who can't take back an hour that it needs is told to ask an admin. Negotiators aren't told who is disabled.
- A disabled negotiator's calls stay booked. Until that person is enabled, the lawyer and admins see "Disabled" on each that hasn't begun, even if it was booked later, on Calls and on its offer's screen. Customers aren't told.
- Where several of a colleague's offers are named together, the colleague is named once, with a count, as in "2 of Bo's offers". Someone who may know the customers sees those too.
- On a phone, New offer and Change hours keep the free hours, the rivals and whether the hours can be saved in view. The week names its time zone on every screen.

## A canceled call's hour
- It's free again, and as the call is canceled it goes back to the open offers that lost it to that booking, even if their other hours have changed since.
- It doesn't go back to an offer that has dropped it, before the booking or after, or that already has 24 free hours.
- The offers are tried oldest first. Each gets the hour only if it, and those that have got it already, are then covered. So they all get it whenever they all can.
- An offer that's passed over says "Free again, but no longer in this offer", and its negotiator isn't mailed. It doesn't get the hour later, unless someone adds it by hand.
- The hour of a call that was booked before the app kept track of who lost it is simply free again.

## The customer's link
- An offer has no link until one is made, which it has to be open for. Making one where there is one already leaves that as it is. A link can be replaced or turned off even after its offer ends, but one that's turned off then can't be made again.
- While there's a link, the message for the customer ends with "Choose one here:" and its address. That begins with SITE_URL, or without that setting, with the address that the negotiator is using.
- A replaced, turned-off or made-up link says only "This link doesn't work".
- The customer's page needs no sign-in, suits a phone and keeps up to date. It lists the free hours, earliest first, in the offer's time zone or else the device's, and names that zone. It gives no reason for an hour that has gone, and with none left says "No times are left".
- Once the offer is booked, by anyone, the page shows the call's time, with "Add to my calendar" until it begins. Otherwise an ended offer says "This offer has been withdrawn" or "This call has been canceled".
- The customer picks an hour and then confirms it, which is a booking like any other. On an open offer, any other time is refused with "That time is no longer available", whatever the cause.
- Whatever is done by a link is the customer's doing, even in a browser where a colleague is signed in. The offer's screen says "Booked by the customer". To its rivals, the call is its negotiator's, as when an admin confirms it.
- While the offer is open, the customer can ask for other times. It's then marked "Wants other times" for its negotiator, the lawyer and admins, on its screen and wherever it's listed. It keeps its hours, and can still be booked.
- That mark goes only when the offer ends or gains a free hour that it didn't have, even in exchange for another. An hour that comes back from a canceled call doesn't count. So the mark outlasts the link.
- A disabled negotiator's links go on working, and the customer isn't told.

## Mail
Each mail links to its offer. It goes only to people who can then sign in, so not to someone who is disabled or hasn't accepted their invitation. Apart from the mail on disabling, nobody is mailed about what they did themselves. What's done by a link is nobody's own doing.

| When | Who is mailed |
|-|-|
| A call is booked or canceled | Its negotiator, everyone who then has the lawyer's role, and whoever posted the hour if they're then an admin. If no lawyer can then sign in, every admin too |
| An offer is withdrawn, or the clock leaves it short | Its negotiator |
| An hour is taken back | The negotiator of each open offer that had it as a free hour |
| A canceled call's hour comes back to an offer | Its negotiator |
| A rival's customer books an offer's last free hour | Its negotiator |
| A customer asks for other times, and their offer isn't marked already | Its negotiator |
| Someone is disabled | Every admin, including the one who did it, once for each open offer of that person's, and once for each of their calls that hasn't begun |

- While a negotiator is disabled, every admin gets their mail instead, and it says that the offer is a disabled colleague's. Once they're enabled again, they get their own.
- Who gets a mail is settled when the thing happens. If it's still waiting for the relay when its reader is disabled, the negotiator's goes to the admins who don't know yet. A call's mail also goes to any lawyer who doesn't know yet, or to those admins if no lawyer can then sign in. Any other is dropped.
