# Reviews

## 2027-01-08, after shifts off (5ce3645)
One bug was found. The examples use TICKET.md's campaign, in which Ann and Bo are partners and Cy can work every day.

### Bug: a stand-in is mailed that they're off a day that they have to work
**Input.** Ann takes day 3 off, and Cy stands in on it. Di and Eve, who are another pair, have day 3 open too. Ann releases Cy from day 3. A minute later Di asks Cy for day 3, and a minute after that he accepts.

**The right answer.** Cy is standing in on day 3, so no mail should tell him simply that he isn't. NOTES.md applies the five-minute rule to stand-ins, by which a mail isn't sent once it's no longer news. A mail that said which pair's day he had lost would also be true.

**What it did.** Three minutes after he accepted, Cy got one mail, "Elysium: you're no longer standing in on day 3.", with nothing else but a link. His list has day 3, and Di and Eve's roster shows him on it. If he believes the mail, nobody works that shift. This was seen in a scene and on the built server. The same mail is sent if Bo ends the partnership, Ann pairs up with Di and asks Cy for day 3 again, and he accepts, all within five minutes.

### For the owner to decide
Each was seen, and could hurt someone. Most follow from a line in NOTES.md or README.md.

1. **Should Take off ask first, if it would leave another pair short?** Cy stands in for Ann on day 3, and is Di's partner. Di takes day 3 off, so Cy gets it, and Ann's day is open again. Canceling at once undoes neither. Di is told only that the day is Cy's now. This is the open question in NOTES.md.
2. **Should a planner be told when the lead's correction gives them back a shift that they took off?** Ann, with hours round the clock, takes day 3 off. The lead moves the first start to 08:00. She has all six days again, and the mail for that says only that she has a new roster.
3. **Should a shift off that has begun be cancelable, while the shift that it blocks hasn't?** Ann takes day 1 off, and the lead moves the first start to 21:00. At 20:10 day 1 is open and still to come, but her list is empty, and canceling is refused.
4. **Should a planner be mailed when a lead takes them out?** Ann has day 3 off, and no partner now. The lead removes her, and she gets no mail. When she joins and pairs up again, she's given day 3.
5. **Should a correction that moves no shift release the stand-ins?** The lead changes 20:00 UTC to 21:00 in Europe/Paris. Every shift is at the same instant, but Cy is released from day 3.
6. **Should a swap be refused if the shift has moved since it was shown,** as taking a day off and standing in are? After the lead moved the first date to 20 March, a call to hand over day 1 was saved. It doesn't carry the time that was shown.
7. **Should a change that's undone within five minutes be mailed?** Ann takes day 3 off and cancels that at once. Bo is mailed "you have a new roster with ann", though it's as it was.
8. **Should a first start be saved as an instant?** New zone rules can move worked shifts, and such changes do happen. A start on 1 March 2027 at 01:30 in America/Havana is an hour earlier by the app's rules (2026f) than by those of 2025b, and so are all 366 shifts. This compared the two sets of rules, and wasn't an upgrade.
9. **Should two planners be able to have one name?** Cy renames himself Bo and asks Ann. Her ranking has two Bos, and nothing says which is which.
10. **Is a warning enough, that a lead can work out hours?** One correction, to one-minute shifts that drift by four minutes, showed hours of 07:15 to 21:45 as 07:16 to 21:44.

### What was tried, and held
- **Hours.** 8,784 shifts with random hours and time off, in zones with odd clock changes and in 2027, 2040 and 2198, were compared minute by minute with a separate model. Only Havana differed, by its zone rules (8 above).
- **Several callers.** Six planners took 18,000 random steps at the same time on the built server. None got a server error, had two seats or was given a shift off, and their lists matched the lead's screen.
- **Strangers and odd input.** A visitor, an outsider and a lead tried a pair's calls, and a lead tried to invite over, promote or remove others. Calls were sent with days out of range, repeated days, long ids, misspelled zones, and markup and line breaks in a campaign's name.
- **Repeats and restarts.** A lost reply with a crash, a killed server, and a campaign that was shortened, finished and resumed.
- **The page.** Double clicks on Take off, Cancel and Hand over in Chromium each acted once. An old hours form overwrote nothing, and nor did a Release or End dialog that was left open while the stand-in or the partner changed.
- **Size.** With 200 planners, 366 days and 64,000 waiting days, the calls that were timed took at most 0.7 s. Each change gets slower as the campaign's waiting days grow.
