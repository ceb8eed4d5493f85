# Notes

README.md says what *free*, *rival*, *covered* and *short* mean. *Staff* are the lawyer and the admins.

## Rules that always hold

### Offers and calls
1. **The guarantee.** A new offer is covered. Nothing that anyone does leaves a covered offer short, or a short one shorter. An offer gets a new hour only if it's then covered, so one that needs two more can't be given just one, unless it also drops an hour that it shares.
2. **The board.** It has every open offer and no other, with only hours that are posted, aren't booked and were offered to its customer.
3. **Booking.** A call is booked only for a free hour that its customer was offered. An hour has at most one call, and stays posted while it has one. The first to confirm it gets it, whether customer or negotiator, even if it's a short offer's last.
4. **Ending.** An offer is booked or withdrawn once, and never reopens. A call may be canceled until it begins, which is never refused for another offer's sake, and keeps its hour in the record.
5. **Giving back.** An hour only comes back to an offer that lost it to the call that's being canceled.

### Who may act, and who may see
6. **Hours.** Only staff post an hour or take one back.
7. **Offers.** Nobody makes an offer in someone else's name, or takes one over. Only its negotiator or an admin changes, confirms or withdraws it, except that its link's holder may act as rule 8 says, the lawyer may cancel its call, and anyone's canceling may give it back an hour.
8. **Links.** An offer has at most one link, which can't be guessed, and which only its negotiator or an admin sees, makes, replaces or turns off. Its holder can only book one of that offer's free hours or ask for other times, and learns nothing of any customer's name or note, other offers or the rest of the calendar. Without an offer's present link, a visitor sees and changes nothing.
9. **Invitations.** When someone is disabled or given a lower role, each unaccepted invitation that they were the last to send ends for good, as if withdrawn. Those that were sent before the app kept track of senders don't.
10. **Customers.** No negotiator learns who another's customer is. No mail names a customer, or has a customer's link.

| Who | May see | May do |
|-|-|-|
| Whoever has an offer's link | Its negotiator's name, its time zone, and its free hours or how it ended | What rule 8 says |
| A negotiator | The calendar, their own offers, and who made each other open offer or call, with its hours | Make offers, and change, confirm, withdraw or cancel their own, which they still may if they're made a lawyer |
| The lawyer | Everything but other people's links | Post hours and take them back, cancel any call, and invite, disable or enable any negotiator, even one whom an admin disabled |
| An admin | Everything | All of that, for anyone's offer, and give out roles |

### What people are told
11. **Times.** Two different hours of one day never read the same. A time that happens twice in the zone it's shown in is followed by its offset, as in "11:00 PM (UTC+3)", "1:00 AM (UTC+0)" or "1:30 AM (UTC-3:30)", even if only one of the two was offered. That goes wherever an hour is named, apart from the week's row headings.
12. **Mail.** Each event is mailed to those in this table who can then sign in, with a link to its offer. Whoever did it is left out, except for a disabling. Nobody gets two mails about one offer for one event, and a refused change sends none.

| When | Who is mailed |
|-|-|
| A call is booked or canceled | Its negotiator, every lawyer, and whoever posted the hour if they're then an admin. If no lawyer can sign in, every admin too |
| An offer is withdrawn, or the clock leaves it short | Its negotiator |
| An hour is taken back | The negotiator of each open offer that had it as a free hour |
| A canceled call's hour comes back to an offer | Its negotiator |
| A rival's customer books an offer's last free hour | Its negotiator |
| A customer asks for other times, and their offer isn't marked already | Its negotiator |
| Someone is disabled | Every admin, once for each of that person's open offers, and once for each of their calls that hasn't begun |

## Other rules

### The calendar
- There's one calendar. Everyone with the lawyer's role, such as an assistant, works on it.
- Hours begin on the hour in UTC. Each person sees them in their device's time zone, which in India is at half past. The week names that zone on every screen.
- An hour can be posted up to 366 days ahead.
- The lawyer can't take back an hour that an offer needs, which includes any offer's last free hour, and is told whom to ask. Posting an hour again doesn't put it back in an offer.
- Taking back many hours at once skips those that are offered or booked.

### Offers
- An offer has at most 24 free hours.
- An offer that the clock will leave short is flagged from a day before.
- A customer's time zone is found by any part of its name, with underscores or with spaces.
- Where several of a colleague's offers are named together, the colleague is named once, with a count, as in "2 of Bo's offers". Someone who may know the customers sees those too.
- On a phone, New offer and Change hours keep the free hours, the rivals and whether the hours can be saved in view.

### A canceled call's hour
- It's free again, and goes back to the open offers that lost it to that booking, even if their other hours have changed since. It doesn't go to one that has dropped it, before the booking or after, or that already has 24 free hours, nor to any if the call was booked before the app kept track of who lost it.
- The offers are tried oldest first. Each gets the hour only if it, and those that have got it already, are then covered.
- An offer that's passed over says "Free again, but no longer in this offer". It doesn't get the hour later, unless someone adds it by hand.

### The customer's link
- An offer has no link until one is made, which it has to be open for. Making a second leaves the first as it is. A link can be replaced or turned off even after its offer ends.
- While there's a link, the message for the customer ends with "Choose one here:" and its address. That begins with SITE_URL, or without that setting, with the address that the negotiator is using.
- A replaced, turned-off or made-up link says only "This link doesn't work".
- The customer's page suits a phone and keeps up to date. It lists the free hours, earliest first, in the offer's time zone or else the device's, and names that zone. It gives no reason for an hour that has gone, and with none left says "No times are left".
- The customer picks an hour and then confirms it. On an open offer, any other time is refused with "That time is no longer available", whatever the cause.
- Once the offer is booked, by anyone, the page shows the call's time, with "Add to my calendar" until it begins. Otherwise an ended offer says "This offer has been withdrawn" or "This call has been canceled".
- Whatever is done by a link is the customer's doing, even in a browser where a colleague is signed in, so nobody is left out of its mail. The offer's screen says "Booked by the customer". To its rivals, the call is its negotiator's, as when an admin confirms it.
- An open offer whose customer asks for other times is marked "Wants other times" for its negotiator and staff, on its screen and wherever it's listed. It can still be booked.
- That mark outlasts the link. It goes only when the offer ends or gains a free hour that it didn't have, even in exchange for another. An hour that comes back from a canceled call doesn't count.

### Someone who is disabled
- They leave behind their open offers, with their links, and their calls that haven't begun, even one that's booked later. Only staff are told. They see the mark on each such offer's screen, wherever an open one is listed, and for a call, on Calls.
- A lawyer who can't take back an hour that such an offer needs is told to ask an admin.
- Every admin gets a disabled negotiator's mail instead, and it says that the offer is a disabled colleague's.
- If a mail is still waiting for the relay when its reader is disabled, the negotiator's goes to the admins who don't know yet. A call's mail also goes to any lawyer who doesn't know yet, or to those admins if no lawyer can then sign in. Any other is dropped.
