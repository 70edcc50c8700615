# Reviews
The three bugs below have since been mended, and so have 5 and 15. The owner kept the app's answers to the other questions.

## 2027-01-08, after shifts off (5ce3645)
One bug was found. The examples use TICKET.md's campaign, in which Ann and Bo are partners and Cy can work every day.

### Bug: a stand-in is mailed that they're off a day that they have to work
**Input.** Ann takes day 3 off, and Cy stands in on it. Di and Eve, who are another pair, have day 3 open too. Ann releases Cy from day 3. A minute later Di asks Cy for day 3, and a minute after that he accepts.

**The right answer.** Cy is standing in on day 3, so no mail should tell him simply that he isn't. NOTES.md applies the five-minute rule to stand-ins, by which a mail isn't sent once it's no longer news. A mail that said which pair's day he had lost would also be true.

**What it did.** Three minutes after he accepted, Cy got one mail, "Elysium: you're no longer standing in on day 3.", with nothing else but a link. His list has day 3, and Di and Eve's roster shows him on it. If he believes the mail, nobody works that shift. This was seen in a scene and on the built server. The same mail is sent if Bo ends the partnership, Ann pairs up with Di and asks Cy for day 3 again, and he accepts, all within five minutes.

### For the owner to decide
Each was seen, and could hurt someone. Most follow from a line in NOTES.md or README.md.

1. **Should Take off ask first, if it would leave another pair short?** Cy stands in for Ann on day 3, and is Di's partner. Di takes day 3 off, so Cy gets it, and Ann's day is open again. Canceling at once undoes neither. Di is told only that the day is Cy's now. This is the open question in NOTES.md.
2. **Should a planner be told when the lead's correction gives them back a shift that they took off?** Ann, with hours round the clock, takes day 3 off. The lead moves the first start to 08:00. She has all six days again, and the mail for that says only that she has a new roster.
3. **Should a shift off that has begun be cancelable, while the shift that it blocks hasn't?** Ann takes day 1 off, and the lead moves the first start to 21:00. At 20:10 day 1 is open and still to come, but her list is empty, and canceling is refused.
4. **Should a planner be mailed when a lead takes them out?** Ann has day 3 off, and no partner now. The lead removes her, and she gets no mail. When she joins and pairs up again, she's given day 3.
5. **Should a correction that moves no shift release the stand-ins?** The lead changes 20:00 UTC to 21:00 in Europe/Paris. Every shift is at the same instant, but Cy is released from day 3.
6. **Should a swap be refused if the shift has moved since it was shown,** as taking a day off and standing in are? After the lead moved the first date to 20 March, a call to hand over day 1 was saved. It doesn't carry the time that was shown.
7. **Should a change that's undone within five minutes be mailed?** Ann takes day 3 off and cancels that at once. Bo is mailed "you have a new roster with ann", though it's as it was.
8. **Should a first start be saved as an instant?** New zone rules can move worked shifts, and such changes do happen. A start on 1 March 2027 at 01:30 in America/Havana is an hour earlier by the app's rules (2026f) than by those of 2025b, and so are all 366 shifts. This compared the two sets of rules, and wasn't an upgrade.
9. **Should two planners be able to have one name?** Cy renames himself Bo and asks Ann. Her ranking has two Bos, and nothing says which is which.
10. **Is a warning enough, that a lead can work out hours?** One correction, to one-minute shifts that drift by four minutes, showed hours of 07:15 to 21:45 as 07:16 to 21:44.

### What was tried, and held
- **Hours.** 8,784 shifts with random hours and time off, in zones with odd clock changes and in 2027, 2040 and 2198, were compared minute by minute with a separate model. Only Havana differed, by its zone rules (8 above).
- **Several callers.** Six planners took 18,000 random steps at the same time on the built server. None got a server error, had two seats or was given a shift off, and their lists matched the lead's screen.
- **Strangers and odd input.** A visitor, an outsider and a lead tried a pair's calls, and a lead tried to invite over, promote or remove others. Calls were sent with days out of range, repeated days, long ids, misspelled zones, and markup and line breaks in a campaign's name.
- **Repeats and restarts.** A lost reply with a crash, a killed server, and a campaign that was shortened, finished and resumed.
- **The page.** Double clicks on Take off, Cancel and Hand over in Chromium each acted once. An old hours form overwrote nothing, and nor did a Release or End dialog that was left open while the stand-in or the partner changed.
- **Size.** With 200 planners, 366 days and 64,000 waiting days, the calls that were timed took at most 0.7 s. Each change gets slower as the campaign's waiting days grow.

## 2027-01-08, a second look at the same code (8a050ad)
Two more bugs were found, and the one above is still there. This review went where the last didn't: the forms on a slow network, mail through a relay, the minutes around a shift's start, accounts and upgrades. The examples use the same campaign.

### Bug: typing a time zone and pressing Enter puts another zone in its place
**Input.** Ann's saved zone is UTC, and her requests take 250 ms. Under My hours she types "paris" over it, at five keys a second, and presses Enter. She then types 21:00 to 07:00 and saves, as in the ticket's case 4.

**The right answer.** The field has Europe/Paris, as it does on a fast network, or else still has what she typed. It shouldn't get a zone that doesn't match her text. In Paris those are the same hours as before, so she keeps days 1 to 4.

**What it did.** The list still offered only UTC, and Enter replaced "paris" with it. Her hours were saved as 21:00 to 07:00 in UTC, and days 1 and 2 became open. The field does show the wrong zone, but nothing warns her. If she empties the field and pauses before typing, she gets Africa/Abidjan. Typing "Europe/Paris" in full also gave UTC, at 150 ms and ten keys a second, and a lead's New campaign form has the same fault. This was seen in Chromium, against the built server.

### Bug: a colleague is mailed a request for a shift that has already begun
**Input.** Ann has taken day 3 off. At 21:17 on 12 March, three minutes before it starts, she asks Cy to stand in. Nobody changes the campaign after that.

**The right answer.** No mail. The day lapses at 21:20, since nobody qualifies for one that has begun. NOTES.md says that nobody is mailed about a day that lapses, or about what's no longer news.

**What it did.** Five minutes after she asked, Cy was mailed "Elysium: ann would like you to stand in on day 3." By then he had no waiting day to answer. This was seen in a scene, and with another start time on the built server.

### For the owner to decide
Each was seen. The numbers go on from the list above.

11. **Should mail wait five minutes when the shift is about to start?** Bo can work day 1 too. Ann takes it off at 19:59, so it's his, and at 20:00 it's fixed as a day that he worked. He's mailed only after it has begun. So is a stand-in who's released three minutes before the start.
12. **Should a correction that puts a shift in the past keep its planner?** Ann's hours start at 18:00, and she has day 1. At 19:30 the lead corrects the first start to 19:00. Day 1 is now open and off her list, and a day that has begun can't be taken.
13. **Should a lead be asked before dropping days?** Cy stands in on day 3. The lead saves 2 as the number of days, with no question asked, and then puts 6 back. Day 3 is open, and Cy has to be asked again. The form warns only about changing the times.
14. **Should Save wait for the preview, rather than be refused?** With requests that take 250 ms, changing an hour or the number of days and pressing Enter at once gives "This form hasn't finished loading. Please try again." For the hours, a second press saved them.
15. **Should a change be mailed if an earlier mail is still being sent?** The relay had Ann's roster mail, and took 40 s to confirm it. In that time the lead added a day that only she could work. Her partner got a second mail, and she didn't.
16. **Should a new calendar file cancel the shifts that have gone?** After Ann takes day 3 off, her new file just leaves it out. So nothing in it tells a calendar that has the old file to drop that day.
17. **Should deleting a finished campaign mail its pairs?** Days after the last shift, Bo got "A deleted campaign: your partnership with ann has ended." It doesn't say which campaign, and the two may be partners in another.

### What was tried, and held
- **Upgrades.** Data from random steps in a020ab3 went through 59228cb and 8539fb5 to this release, and also straight to it. No hours, roster, ranking or list changed at an upgrade. Old sessions and an old invitation still worked, and a finished campaign could be resumed.
- **Mail through a relay.** A refused address and a deferred one held up nobody else, and the refused one got its next mail. The longest names, 183 separate days, control characters, and a header in a campaign's name were all sent. A rename, or hours that moved no day, mailed nobody.
- **Accounts.** Of two admins who demoted or disabled each other at once, just one succeeded, in 30 tries. Nobody stayed in a campaign by joining as they were disabled, in 40. A disabled or withdrawn invitation's link was refused, as was a member's address in capitals. A new password ended another session.
- **Forms.** Each limit that was broken gave its reason. A settings form and a Delete dialog that were open during another lead's change both stopped. On a filtered roster, a double click or a held Enter took just one day off. Each of Chromium's 418 zones can be found in the list.
- **Screens.** Six screens fit a phone's width, dates held in distant device zones, and a home screen that was left open moved on with the shifts. With 366 days, a ranking of 200 planners took 6 s to draw, and one of 20 took 1 s.
- **The data folder.** A second server on it was refused. With its log cut in half, the server started from what was left, and logged a warning.
