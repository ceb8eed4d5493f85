# Notes

## Open questions
- **What should happen when hours go by before a customer answers?** The spec doesn't say. An hour that has begun isn't free, so the clock alone can leave an offer short. The offer then stays open, its negotiator is warned that it needs another hour, and nobody may make it shorter.
- **May a short offer be given hours that don't cover it?** For now, no, since the spec says that every open offer must have enough. So one that needs two more hours can't be given just one, unless it also drops an hour that it shares.
- **May a customer take the last hour of an offer that's already short?** For now, yes: the first to confirm gets it. The other negotiator was mailed when it fell short, and isn't mailed again. The customer who chose was promised any time that was still free.
- **May the lawyer take back an hour that an offer can't do without?** For now, no, since the spec says that every open offer must have enough. The lawyer is told whom to ask.
- **Should a negotiator be mailed when the lawyer takes back a spare hour of their offer?** For now, no. Their page shows it, but the customer may already have that hour in a message.
- **Who looks after the open offers of a negotiator who has been disabled?** For now, only an admin can change or withdraw them. Until then they keep their hours, even from the lawyer, and nobody is mailed if they fall short.
- **Is there just one lawyer?** There's one calendar. Everyone with the lawyer's role, such as an assistant, works on that one. Only whoever posted an hour is mailed of its call, even if they've since lost that role. So the lawyer isn't mailed about hours that an assistant posted.

## Rules that always hold
An hour is *free* if it's posted, isn't booked and hasn't begun. Two open offers are *rivals* if they share a free hour. An offer is *covered* if it has more free hours than rivals, and otherwise it's *short*.

1. A new offer is covered, and so is one that has just been given another hour.
2. Nothing that anyone does leaves a covered offer short, or a short one shorter.
3. An hour has at most one call. If two negotiators confirm it, the first gets it.
4. A call is booked only for a free hour that its customer was offered.
5. An offer is booked or withdrawn once, and never reopens. A call may be canceled until it begins, and keeps its hour in the record.
6. Only the lawyer or an admin posts an hour or takes one back.
7. Nobody makes an offer in someone else's name, or takes one over. Only its negotiator or an admin changes, confirms or withdraws it.
8. No negotiator learns who another's customer is.
9. The board has every open offer and no other, with only hours that are posted, aren't booked and were offered to its customer. A call's hour stays posted.

| Who | May see | May do |
|-|-|-|
| A visitor | Nothing | Sign in, once they've been invited |
| A negotiator | The calendar, their own offers, and who made each other open offer or call, with its hours | Make offers, and change, confirm, withdraw or cancel their own |
| The lawyer | Everything | Post hours and take them back, cancel any call, and invite or disable negotiators |
| An admin | Everything | All of that, for anyone's offer, and give out roles |

## Other rules
- Hours begin on the hour in UTC, so they never overlap. Each person sees them in their device's time zone, which in India is at half past.
- An hour can be posted up to 366 days ahead.
- An offer has at most 24 free hours.
- A canceled call's hour is free again, but doesn't return to the offers that lost it, since that could leave them short.
- The lawyer can't take back an hour that has a call, or any offer's last free hour. Posting an hour again doesn't put it back in an offer.
- An offer is flagged from a day before the clock would leave it short.
- A negotiator is mailed when their offer falls short, or someone else books, withdraws or cancels it. Whoever posted an hour is mailed when a call is booked or canceled there. No mail names a customer.
- Taking back many hours at once skips those that are offered or booked.
- A negotiator who is made a lawyer can still change, confirm or withdraw the offers that they made.
