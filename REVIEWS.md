# Reviews

## 2027-01-08, at 0c45894
One small bug was found. Nothing broke the guarantee, booked an hour twice, lost saved data or showed anyone what isn't theirs.

### Bug: when a customer's clocks go back, two different hours look the same
- **Input.** The lawyer posts 20:00 and 21:00 UTC on Thursday, October 28, 2027, which are 1 and 2 PM in Los Angeles. Ann offers both to Acme, whose time zone is Africa/Cairo, and makes a link.
- **Right answer.** The customer can tell the two hours apart, and knows which was booked. Otherwise Ann can't record the one that they chose, as SPEC.md asks, and they may join an hour early or late.
- **What it did.** The message lists "Thursday, October 28, 2027 at 11:00 PM" twice, and Ann's screen calls each "Thu 11:00 PM for them". The customer's page has two identical buttons. After they press the second, the question and the booked page give the same words again, with only "Africa/Cairo time".
- **How often.** One night a year for each zone that changes its clocks. The page also shows 05:00 and 06:00 UTC on November 7, 2027 as "1:00 AM" twice in America/New_York.

### For the owner to decide
Each of these is a gap that README.md or NOTES.md names, and each was seen. Hours are Tuesday's, in UTC.
1. **A canceled hour can go to an offer that doesn't need it, past a customer who has none.** Ann offers Delta 10, 13 and 14, and then Acme 8, 9 and 10. Bo offers Birch 10, 11 and 12, and confirms 10. At 9:30 he cancels. Delta gets 10 back, Acme's page still says "No times are left", and no mail says that Acme was passed over. Should the neediest come first?
2. **A short offer doesn't get its hour back even when no other offer wants it.** Acme has 7, 8, 10 and 12, and two other offers have 12, 13 and 14. Bo offers Birch 10 and 11, confirms 10, and cancels at 8:30. Acme keeps only 12, with two rivals, while 10 is free and in no offer. Ann isn't mailed. That follows rule 1 of NOTES.md, but isn't one of the ticket's exceptions, and the hour would have hurt nobody.
3. **Once an hour has gone by, a customer can be left with nothing.** Acme has 9 and 10, and Birch has 10 and 11. At 9:00 Ann is mailed that Acme needs another hour. A minute later Birch books 10 by its link, and Acme's page says "No times are left". The page warns a day ahead, but the first mail comes only when the guarantee has already gone. Should it come sooner?
4. **The lawyer may never be mailed of a call.** If the relay answers "552 mailbox full" once, that mail is given up, and only the server's log says so. Mail also didn't arrive after the relay had been down for 80 hours, though it did after 60.
5. **A disabled negotiator who kept a link can still book by it.** The offer then says "Booked by the customer". Should disabling someone end their links, though their customers would need new ones?

### What was tried
- **The built server:** a visitor, a rival and the lawyer on someone else's offer and link; invitations to taken, odd and higher-ranking addresses; a repeated booking; 20 bookings of one hour at once, and then four cancelings at once, also after a kill; and a relay that defers or refuses one person's mail.
- **Scenes and Chromium:** a customer booking while the negotiator's dialog is open; an hour that comes back while hours are being changed; a booking in an outage, or after a session has ended; a second link in the same tab; a reload with unsaved typing; markup and the longest names and notes; the calendar file; and other time zones and languages.
- **Size:** with 8,600 hours and 1,297 open offers, a booking or a canceling took under half a second. The hour picker slows first. In a week with every hour posted, a click took about 0.5 s with 48 offers of 24 hours each, 3 to 5 s with 240, and 12 to 17 s with 760 one-hour offers on top. One lawyer is unlikely to have that many, so it isn't counted as a bug.
- **Also seen, and harmless:** a negotiator who has become a lawyer still has "Offer new times", and is only refused once they've picked the hours.

## 2027-01-08, a second review, at e4678fe
The code is as it was at 0c45894, so this looked where the review above didn't. One very small bug was found. Nothing broke the guarantee, booked an hour twice, lost saved data or showed anyone another's customer.

### Bug: a time zone can't be found by its own name if that has an underscore
- **Input.** On New offer, Ann pastes `America/New_York` or `America/Los_Angeles` into "Their time zone", and presses Enter.
- **Right answer.** That zone is listed and chosen, as `Asia/Tokyo` is. It's the zone's standard name, the server accepts it, and "Offer new times" itself fills this field with `America/New_York`.
- **What it did.** The list says "No matches", and the form is refused with "Choose one of the options." The search finds none of the 71 such names, among 519 zones. Typing `New York` works, and nothing wrong is saved.

### For the owner to decide
Each of these was seen.
1. **A disabled admin can come back by an invitation that they sent earlier.** Gil, an admin, invites a spare address as an admin, and is then disabled. The invitation still works. The new account read Ann's customer and note, and disabled the first admin. People lists the invitation, but not who sent it. Should disabling someone end their invitations?
2. **With the only lawyer disabled, calls are still booked and nobody is mailed.** Lee posts Tuesday's hours and is disabled. Bo then confirms 10:00, and no mail goes out, even to the admin. So a customer has a call that no lawyer knows of. Should the admins stand in for a lawyer, as they do for a negotiator?
3. **A disabled negotiator's booked calls aren't flagged.** Ann books Acme and is then disabled. No admin is mailed, and Calls says just "With Ann". NOTES.md covers only her open offers.
4. **The time zone search can suggest a wrong zone first.** The field asks for a city, but `Mumbai`, `Delhi`, `Beijing` and `San Francisco` find nothing. `India` lists 22 zones, none of them India's, and Enter takes Indianapolis. `EST` and Enter take America/Creston, which is two hours behind. The field and the message do name the zone that was taken.
5. **The lawyer can enable a negotiator whom an admin disabled.** NOTES.md only says that the lawyer may invite or disable them.
6. **A name can't be corrected once its invitation is accepted.** Customers see it on their link's page, where the first admin's is always "Admin".

### What was tried
- **Accounts:** invitations that are withdrawn, sent again, promoted or disabled before they're accepted; a reset link and old sessions after a disabling; a changed password; two admins demoting each other at once; and restarts with ADMIN_EMAIL set to a disabled, invited or existing address.
- **Running it:** upgrades from the data of three earlier versions, with a page left open; a second server on one folder; and each of the store's files cut short, corrupted or removed. It either kept every booking or refused to start. It also worked over plain HTTP by a local name.
- **A shared browser, in Chromium:** signing out or losing a session with a dialog or unsaved typing open, and then Escape, Back and a colleague's sign-in; a lawyer who is demoted while reading an offer; and a mail's link from another site.
- **The other screens, in Chromium:** Back with a question open; two people editing one customer; a double click on a customer's time; a restart under their dialog; ten tabs at once; the table's times and sorting in Honolulu; posting a year and clearing two weeks from India; a phone in dark mode; and whether the browser knows all 519 zones.
- **Time and size:** in a scene, a tab that was offline for eight days caught up. With 20,000 ended offers, their table opened in 0.2 s, and the server restarted in about 0.1 s.
- **Also seen, and harmless:** typing `Asia/Tokyo` and clicking "Make the offer" at once gives "This form hasn't finished loading", and a second click works.
- **Not tried:** Docker, backups and restoring one. `stet release` passed, but this copy of Stet lacks the tools for `--verify` and `stet deploy docker`.

## 2027-01-08, the owner's answers
Both bugs above have been fixed, and so have the second review's questions 1 to 3. The owner has settled all the other questions in both reviews: those things stay as they are.
