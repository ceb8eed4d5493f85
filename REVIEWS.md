# Reviews

## 2027-01-08, at 0c45894
One small bug was found. Nothing broke the guarantee, booked an hour twice, lost saved data or showed anyone what isn't theirs.

### Bug: when a customer's clocks go back, two different hours look the same
- **Input.** The lawyer posts 20:00 and 21:00 UTC on Thursday, October 28, 2027, which are 1 and 2 PM in Los Angeles. Ann offers both to Acme, whose time zone is Africa/Cairo, and makes a link.
- **Right answer.** The customer can tell the two hours apart, and knows which was booked. Otherwise Ann can't record the one that they chose, as SPEC.md asks, and they may join an hour early or late.
- **What it did.** The message lists "Thursday, October 28, 2027 at 11:00 PM" twice, and Ann's screen calls each "Thu 11:00 PM for them". The customer's page has two identical buttons. After they press the second, the question and the booked page give the same words again, with only "Africa/Cairo time".
- **How often.** One night a year for each zone that changes its clocks. The page also shows 05:00 and 06:00 UTC on November 7, 2027 as "1:00 AM" twice in America/New_York.

### For the owner to decide
Each of these is a gap that README.md or NOTES.md names, and each was seen. Hours are Tuesday's, in UTC.
1. **A canceled hour can go to an offer that doesn't need it, past a customer who has none.** Ann offers Delta 10, 13 and 14, and then Acme 8, 9 and 10. Bo offers Birch 10, 11 and 12, and confirms 10. At 9:30 he cancels. Delta gets 10 back, Acme's page still says "No times are left", and no mail says that Acme was passed over. Should the neediest come first?
2. **A short offer doesn't get its hour back even when no other offer wants it.** Acme has 7, 8, 10 and 12, and two other offers have 12, 13 and 14. Bo offers Birch 10 and 11, confirms 10, and cancels at 8:30. Acme keeps only 12, with two rivals, while 10 is free and in no offer. Ann isn't mailed. That follows rule 1 of NOTES.md, but isn't one of the ticket's exceptions, and the hour would have hurt nobody.
3. **Once an hour has gone by, a customer can be left with nothing.** Acme has 9 and 10, and Birch has 10 and 11. At 9:00 Ann is mailed that Acme needs another hour. A minute later Birch books 10 by its link, and Acme's page says "No times are left". The page warns a day ahead, but the first mail comes only when the guarantee has already gone. Should it come sooner?
4. **The lawyer may never be mailed of a call.** If the relay answers "552 mailbox full" once, that mail is given up, and only the server's log says so. Mail also didn't arrive after the relay had been down for 80 hours, though it did after 60.
5. **A disabled negotiator who kept a link can still book by it.** The offer then says "Booked by the customer". Should disabling someone end their links, though their customers would need new ones?

### What was tried
- **The built server:** a visitor, a rival and the lawyer on someone else's offer and link; invitations to taken, odd and higher-ranking addresses; a repeated booking; 20 bookings of one hour at once, and then four cancelings at once, also after a kill; and a relay that defers or refuses one person's mail.
- **Scenes and Chromium:** a customer booking while the negotiator's dialog is open; an hour that comes back while hours are being changed; a booking in an outage, or after a session has ended; a second link in the same tab; a reload with unsaved typing; markup and the longest names and notes; the calendar file; and other time zones and languages.
- **Size:** with 8,600 hours and 1,297 open offers, a booking or a canceling took under half a second. The hour picker slows first. In a week with every hour posted, a click took about 0.5 s with 48 offers of 24 hours each, 3 to 5 s with 240, and 12 to 17 s with 760 one-hour offers on top. One lawyer is unlikely to have that many, so it isn't counted as a bug.
- **Also seen, and harmless:** a negotiator who has become a lawyer still has "Offer new times", and is only refused once they've picked the hours.
