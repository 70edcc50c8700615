# Notes

## Open questions
There are none.

## Rules that must always hold
1. A day goes only to someone whose hours contain the entire shift, even one that crosses midnight.
2. A day is left open only if neither partner can work it.
3. Nobody gets a partner unless one of the two asked and the other agreed.
4. Nobody has two partners in a campaign. If you're my partner then I'm yours, and nobody is their own. Each pair has a roster, and each roster a pair.
5. Partners have the same specialty.
6. Possible partners are ranked by how many days to come the two could cover, with the most first.
7. Once someone's shift has begun, its time and who took it never change, and are kept until the campaign is deleted, however the partnership ends. That includes a stand-in's. The one limit is that new time zone rules can move shifts, even worked ones.
8. Only a team lead adds, changes or deletes a campaign.
9. Only you set your specialty and hours, and only you ask, withdraw or decline in your name. A waiting request is otherwise removed just when one of its two planners pairs up, leaves or changes specialty. After a decline, only whoever declined can ask in that campaign, even if either leaves and joins again.
10. Only one of the pair or a team lead changes a roster or ends a partnership. The one exception is that the server, as it starts, shares out the days to come that no longer fit.
11. Nobody else is shown your hours, your time zone, your time off or your shifts off. Others are told only which days you could work. A team lead could work your hours out from those by moving the shifts, and the hours form says so.
12. You can always leave a campaign, which ends your partnership and deletes your hours and shifts off for it. So does deleting the campaign, or disabling your account.
13. Nobody gets an account without an invitation, apart from the admin named in the settings.
14. Nobody has two seats on one day of a campaign, and no seat has two people.
15. You stand in only on a day that one of the pair asked of you and that you accepted. Only you and the pair see that request.
16. Until it begins, a stand-in's day is one that their hours contain entirely, in their specialty, and that neither partner can work. A waiting day lapses for good once they no longer qualify for it.
17. Only the stand-in or one of the pair releases a day or removes a waiting one, unless it no longer meets rules 14 and 16, the partnership ends, or a lead drops that day or corrects the times.
18. You're never given a shift that you've taken off, unless you cancel that or leave the campaign.
19. Only you take your shifts off, or cancel them.
20. Taking a shift off changes no other day of your roster.
21. No mail says that you're not standing in on a day when you are, for any pair, or asks what you can no longer answer. No change that's still news goes unmailed, with one exception. A request to be partners isn't mailed if the campaign has finished by the time its mail is due, and resuming the campaign doesn't send that mail, though the request can then be answered.
22. A time zone field never takes a zone that doesn't match what you typed.
23. Writing the first start another way, as the same instant, takes no day from anyone.

| Who | May see | May do |
|-|-|-|
| A visitor | Nothing | Accept an invitation, sign in, and reset their password |
| A planner | Other planners' names, every campaign's shifts, their own hours, shifts off, requests, roster and shifts, which days each unpaired planner of their specialty could work, and who qualifies for their pair's open days | Join or leave a campaign, give their hours, ask and answer, swap days with their partner, take a shift off or cancel that, ask for a stand-in or be one, and end the partnership |
| A team lead | Also email addresses, every pair's roster and stand-ins, who worked each day, and which days each planner could work. Not anyone's hours, shifts off or requests | Also add, change and delete campaigns, take a planner out of one, and invite or disable planners. They can't pair people up, or ask, accept, release or take a shift off for anyone |
| An admin | What a team lead does | Also give out roles |

## Other rules
Campaigns
- A "day" is one shift, so now and then a date has none. Summer time moves the clocks, and not the shifts.
- A campaign has up to 366 days and 20 specialties, a drift of up to 720 min 59 s, and shifts of under 24 hours.
- It may start in the past, but needs a shift still to come.
- It has finished once its last shift begins. Planners can then only leave, from its hours screen, and requests to be partners aren't counted. A lead can resume it by adding days.
- A correction is a change to the first start's instant, the drift or the length. It shares out every roster afresh, releases every stand-in, and drops every waiting day.
- Once anyone has worked a shift, only the number of days can change. Even writing the start another way is refused.
- A specialty that has planners or worked days can't be removed or renamed.

People
- Two people may have the same name.
- An account from before invitations were needed goes on working.
- A disabled account that's still in a finished campaign is taken out if a lead resumes it.

Time zones
- A zone has to be one that the list offers, which is UTC or a place. Names such as EST and Etc/GMT+5 ignore summer time, so they aren't offered. A campaign that's already saved in one can keep it, and hours keep theirs until they're next saved.
- While matching zones are being searched for, Enter does nothing, and doesn't send the form. In an empty field it picks no zone unless an arrow has been pressed.

Hours
- Hours belong to one campaign. A planner can have 14 sets of them, and 40 stretches of time off.
- Hours that don't end later than they start run into the next day, and belong to the weekday on which they start. Sets that touch or overlap count as one. A shift may start or end exactly on their edge.
- Time off is whole dates on the planner's clocks, and rules out any shift that has a minute in one.

Shifts off
- A shift off is time off from that shift's start to its end, in that campaign alone, and counts wherever time off does. It stays at those instants if the shifts move.
- A refusal to take one gives the reason. A stand-in can't take their day off, and releases it instead.
- A partner who can work that day gets it. Canceling the shift off doesn't take the day back, though it can then be swapped.
- The hours screen lists them on the planner's own clocks, and lists none in a finished campaign. Canceling one has the effect of any change of hours. It's refused once the shift off has begun, even if a corrected shift that it overlaps hasn't.
- They outlast a partnership, a change of zone and a save from an older form. They don't count among the 40 stretches of time off.

Partners
- Planners who tie in a ranking share a place, and are listed by the days that both could work, and then by name.
- A specialty may have several pairs, each with a seat of its own. The lead sees which days no pair covers.
- A planner may ask several others.
- Asking or accepting is refused once if the number of days that the two would cover has changed since it was shown.
- A planner who has a partner can't change specialty.

Rosters
- Days that both can work go to even out the two totals, in runs. Those totals include the days already worked in this partnership, and it makes no difference which partner accepts or presses Even out.
- A new pair starts afresh, even if it's the same two, and days from before it formed stay open.
- A day stays with its planner until they can't work it, one of the pair swaps it, or one presses Even out. A swap needs no approval.
- There's no limit on days in a row. A planner who wants rest days takes shifts off, unticks weekdays or adds time off.
- A planner's shifts in two campaigns may overlap, and their home screen marks those that do.
- When the server mends a roster as it starts, both planners are mailed. It also drops the stand-ins and waiting days that no longer fit. If it can't save that, it doesn't start.
- A downloaded calendar file doesn't follow later changes.

Stand-ins
- A colleague who stands in may have a partner. A seat in another campaign doesn't stop them.
- Either partner asks for any number of open days that haven't begun, and either withdraws them. Several colleagues may be asked for a day, and the first to accept gets it. Asking again for a day that's waiting changes nothing.
- The colleague sees who asks and those shifts on their own clocks, and accepts or declines any of them. A declined day can be asked again.
- A refusal to ask or accept covers all the days, and gives the reason. A pair isn't told whether it's a colleague's hours or another seat that's in the way. The colleague is told which.
- A stand-in's days aren't open, and are on their list and in their calendar file. They don't count in a ranking.
- If only the stand-in can work their own pair's seat on that day, that seat comes first, and the other day is released. That includes when their partner takes it off. Otherwise their partner gets it, and it can't be swapped to the stand-in.
- If two who stand in on the same day pair up, their own seat is shared out as usual, and whoever gets it is released.

Worked days
- A stand-in's shift that has begun stays on the pair's roster while the partnership lasts, whatever becomes of the stand-in.
- When a partnership ends, its days to come are released, and only who worked which day is kept. One that ended before those were kept has left no record.
- Worked days stay under the specialty in which they were worked, even if that planner changes specialty, leaves or is disabled.
- A planner is shown nobody else's. Their shift that's under way stays on their list, and in their calendar file, until it ends. It's off both while they aren't in the campaign.

Mail
- A mail goes five minutes after a change, unless that's no longer news, and changes within that time make one mail. A change after that gets a mail of its own, even if the relay has yet to confirm the last one. If the relay is down or defers a mail, the next one of its kind takes it in.
- A planner is mailed when someone else asks to be their partner, changes their roster or ends their partnership.
- A colleague is mailed when they're asked to stand in or lose a day, and both partners when a day is accepted, declined or released. All of that news about one campaign makes one mail.
- A request's mail leaves out the days that have begun, and isn't sent if none is left.
- Nobody is mailed about a waiting day that's withdrawn or lapses, and partners who split are told only that. Each pair is told of its own lost day, even if the stand-in isn't.
