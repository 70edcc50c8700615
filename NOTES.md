# Notes

## Open questions
There are none.

## Rules that must always hold
1. A day goes only to someone whose hours contain the entire shift, even one that crosses midnight.
2. A day is left open only if neither partner can work it.
3. Nobody gets a partner unless one of the two asked and the other agreed.
4. Nobody has two partners in a campaign. If you're my partner then I'm yours, and nobody is their own.
5. Partners have the same specialty.
6. Possible partners are ranked by how many days the two could cover, with the most first.
7. Once someone's shift has begun, its time and who took it never change, and are kept until the campaign is deleted. That includes a stand-in's. The one limit is that a first start is a date and a time in a zone, so new zone rules can move shifts, even worked ones. Each pair has a roster, and each roster a pair.
8. Only a team lead adds, changes or deletes a campaign.
9. Only you set your specialty and hours, and only you ask, withdraw or decline in your name. Nobody else removes a waiting request, unless one of its two planners pairs up, leaves or changes specialty. A decline lasts until whoever declined asks, or the campaign is deleted.
10. Only one of the pair or a team lead changes a roster or ends a partnership. The one exception is that the server, as it starts, shares out the days to come that no longer fit. Rule 17 covers its stand-ins.
11. Nobody else is shown your hours, your time zone, your time off or your shifts off. Others are told only which days you could work. A team lead could work your hours out from those by moving the shifts, and the hours form says so.
12. You can always leave a campaign, and that deletes your hours and shifts off for it. So does deleting the campaign, or disabling your account.
13. Nobody gets an account without an invitation, apart from the admin named in the settings.
14. Nobody has two seats on one day of a campaign, and no seat has two people.
15. You stand in only on a day that one of the pair asked of you and that you accepted. Only you and the pair see that request.
16. Until it begins, a stand-in's day is one that their hours contain entirely, in their specialty, and that neither partner can work. A waiting day lapses for good once they no longer qualify for it.
17. Only the stand-in or one of the pair releases a day or removes a waiting one, unless it no longer meets rules 14 and 16, the partnership ends, or a lead drops that day or corrects the times.
18. You're never given a shift that you've taken off, unless you cancel that or leave the campaign.
19. Only you take your shifts off, or cancel them.
20. Taking a shift off changes no other day of your roster.
21. No mail says that you're not standing in on a day when you are, for any pair, or asks what you can no longer answer. No change that's still news goes unmailed, with one exception. A request to be partners isn't mailed if the campaign has finished by the time its mail is due, and resuming the campaign doesn't send that mail, though the request can then be answered.
22. A time zone field never takes a zone that doesn't match what you typed.
23. Writing the first start another way, as the same instant, takes no day from anyone.

| Who | May see | May do |
|-|-|-|
| A visitor | Nothing | Accept an invitation, sign in, and reset their password |
| A planner | Every campaign's shifts, their own hours, shifts off, requests, roster and shifts, which days each unpaired planner of their specialty could work, and who qualifies for their pair's open days | Join or leave a campaign, give their hours, ask and answer, swap days with their partner, take a shift off or cancel that, ask for a stand-in or be one, and end the partnership |
| A team lead | Also every pair's roster and stand-ins, who worked each day, and which days each planner could work. Not anyone's hours, shifts off or requests | Also add, change and delete campaigns, take a planner out of one, and invite or disable planners. They can't pair people up, or ask, accept, release or take a shift off for anyone |
| An admin | What a team lead does | Also give out roles |

## Other rules
Campaigns
- A "day" is one shift. Each starts 24 hours plus the drift after the last, to the nearest minute, so now and then a date has no start. Summer time moves the clocks, and not the shifts.
- A campaign has up to 366 days and 20 specialties, a drift of up to 720 min 59 s, and shifts of under 24 hours.
- It may start in the past, but needs a shift still to come. A first start that the clocks skip is refused, and one that they show twice means the earlier.
- It has finished once its last shift begins. Planners can then only leave, from its hours screen, and can't join again unless a lead adds days.
- A lead may correct its times, which shares out every roster afresh. That's refused once anyone has worked a shift, though the number of days can still change.
- A save that keeps the first start's instant, the drift and the length isn't a correction. Rosters, stand-ins and waiting days stay, and nobody is mailed, apart from what a new number of days does. Writing the start another way is still refused once anyone has worked a shift.
- A specialty that has planners or worked days can't be removed or renamed.

People
- Accounts that people made for themselves, before invitations were needed, go on working.
- Planners see only each other's names, and two may have the same one. Only team leads and admins see email addresses.

Time zones
- A zone has to be one that the list offers, which is UTC or a place. Names such as EST and Etc/GMT+5 are refused, since they ignore summer time. A campaign that's already saved in one can keep it, and hours keep theirs until they're next saved.
- The list has only zones that match the text as it now stands. While they're being searched for, Enter does nothing, and doesn't send the form. In an empty field it picks no zone unless an arrow has been pressed.

Hours
- Hours belong to one campaign. A planner can have 14 sets of them, and 40 stretches of time off.
- Hours that don't end later than they start run into the next day, and belong to the weekday on which they start. Sets that touch or overlap count as one. A shift may start or end exactly on their edge.
- Time off is whole dates on the planner's clocks, and rules out any shift that has a minute in one.

Shifts off
- A planner can take off any day to come that's theirs on their own roster. That's refused, with the reason, if it isn't theirs, has begun, or its time has changed since it was shown. A stand-in releases a day instead.
- A shift off is time off from that shift's start to its end, in that campaign alone, and counts wherever time off does. The day is open at once, unless the partner can work it.
- A partner who can work that day gets it, and is released if they were standing in for another pair. Canceling the shift off doesn't take the day back, though it can then be swapped.
- It stays at those instants if the shifts move, by a lead's correction or by new zone rules, and then rules out any shift that has a minute in it.
- The hours screen lists those that haven't begun, on the planner's own clocks. Canceling one has the effect of any change of hours. It's refused once the shift off has begun, even if a corrected shift that it overlaps hasn't. A finished campaign lists none.
- Saving hours leaves them alone, even from an older form or with a new zone. They outlast a partnership, go when the planner's hours are deleted, and don't count among the 40 stretches of time off.

Partners
- A ranking counts only the shifts that haven't begun, and leaves out planners who have a partner. Those who tie share a place, and are listed by the days that both could work, and then by name.
- A specialty may have several pairs, each with a seat of its own. The lead sees which days no pair covers.
- A planner may ask several others. Two who ask each other are partners. Pairing up, changing specialty or leaving drops the waiting requests to and from a planner.
- After a request is declined, only the one who declined can ask, even if either leaves and joins again. Other campaigns aren't affected.
- Asking or accepting is refused once if the number of days has changed since it was shown.
- A request to be partners isn't mailed or counted once the campaign has finished.
- A planner who has a partner can't change specialty. Leaving ends the partnership, and disabling an account takes it out of every campaign, as leaving does. An account that was disabled before that rule stays in its finished campaigns, and is taken out if a lead resumes one.

Rosters
- Days that both can work go to even out the two totals, in runs. Those totals include the days already worked in this partnership, and it makes no difference which partner accepts or presses Even out. Days from before the pair formed stay open.
- A day stays with its planner until they can't work it, one of the pair swaps it, or one presses Even out. A swap needs no approval, but only goes to someone who can work that day.
- There's no limit on days in a row. A planner who wants rest days takes shifts off, unticks weekdays or adds time off.
- A planner's shifts in two campaigns may overlap, and their home screen marks those that do.
- As it starts, the server brings each roster's days to come into line with the two planners' hours, since a release may have new time zone rules. Days that still fit, and days that have begun, stay as they are. Both planners are mailed if anything changed. If it can't save that, it doesn't start.
- A planner is mailed five minutes after someone else asks them, changes their roster or ends their partnership, unless that's no longer news. Changes within that time make one mail.
- A change after that gets a mail of its own, five minutes later, even if the relay has yet to confirm the last one. If the relay is down or defers a mail, the next one of its kind takes it in. This goes for mail about stand-ins too.
- A downloaded calendar file doesn't follow later changes.

Stand-ins
- A colleague qualifies for a pair's open day that hasn't begun if they have the pair's specialty in the campaign, their hours contain the entire shift, and they have no other seat that day in this campaign. They may have a partner.
- Either partner asks for any number of days, and either withdraws them. Several colleagues may be asked for a day, and the first to accept gets it. Asking again for a day that's waiting changes nothing.
- The colleague sees who asks and those shifts on their own clocks, and accepts or declines any of them. A declined day can be asked again.
- Asking or accepting is refused whole, with the reason, if they don't qualify for one of the days. Accepting is also refused if a shift's time has changed since it was shown.
- A pair isn't told whether it's a colleague's hours or another seat that's in the way. The colleague is told which.
- A stand-in's days aren't open, and are on their list and in their calendar file. They don't count in a ranking, or in the totals that are evened out.
- A stand-in's own roster gives that day to their partner, and it can't be swapped to the stand-in. If only the stand-in can work it, their own seat comes first, and the other day is released.
- If two who stand in on the same day pair up, their own seat is shared out as usual, and whoever gets it is released.
- A lead who corrects the times releases every stand-in, and drops every waiting day. As it starts, the server does that to those that no longer fit.
- A stand-in's shift that has begun is a worked day. It stays on the pair's roster while the partnership lasts, whatever becomes of the stand-in.
- A colleague is mailed when they're asked or lose a day, and both partners when a day is accepted, declined or released. The five-minute rule applies, and all that news about one campaign makes one mail. Nobody is mailed about a day that's withdrawn or lapses, and partners who split are told only that.
- A request's mail leaves out the days that have begun when it's sent, and isn't sent if none is left.
- A colleague isn't told of a lost day if, when the mail is sent, they stand in on it for any pair, or have worked it in a partnership that has ended. Each pair is still told of its own day.

Worked days
- However a partnership ends, each shift that has begun stays with whoever took it, and the days to come are released. Only who worked which day is kept, and nobody can edit it.
- The lead's screen shows those days as covered, and names who worked each. They stay under the specialty in which they were worked, even if that planner changes specialty, leaves or is disabled.
- A planner is shown nobody else's. Their shift that's under way stays on their list, and in their calendar file, until it ends. It's off both while they aren't in the campaign.
- A new pair starts afresh, even if it's the same two.
- Partnerships that ended before these days were kept have left no record.
