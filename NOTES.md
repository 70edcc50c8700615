# Notes

## Open questions
The brief is silent on these. Each has the answer that the app gives today.

- **Should anyone be able to make an account?** They can, and can then join a campaign and learn which days the planners of a specialty could work. For a closed team, set `anyone_may_join` to false in share/joining.stet.
- **Do days that have passed count toward a ranking?** No. Nobody could cover them any more, so every count is of the shifts that haven't begun.
- **May a planner be in two campaigns whose shifts overlap?** Yes, since each campaign is planned by itself. Their home screen marks the shifts that clash.
- **May several pairs share one specialty?** Yes. Each pair shares a seat of its own, and the team lead sees which days no pair covers.

## Rules that must always hold
1. A day goes only to someone whose hours contain the entire shift, even one that crosses midnight.
2. A day is left open only if neither partner can work it.
3. Nobody gets a partner unless one of the two asked and the other agreed.
4. Nobody has two partners in a campaign. If you're my partner then I'm yours, and nobody is their own.
5. Partners have the same specialty.
6. Possible partners are ranked by how many days the two could cover, with the most first.
7. Once a shift has begun, it never changes hands.
8. Only a team lead adds, changes or deletes a campaign.
9. Only you set your specialty and hours, and only you ask in your name.
10. Only one of the pair or a team lead ends a partnership.
11. Nobody else sees your hours, your time zone or your time off. Others learn only which days you could work.

| Who | May see | May do |
|-|-|-|
| A visitor | Nothing | Make an account, and sign in |
| A planner | Every campaign's shifts, their own hours, requests and roster, and which days each unpaired planner of their specialty could work | Join or leave a campaign, give their hours, ask and answer, swap days with their partner, and end the partnership |
| A team lead | Also every pair's roster, and which days each planner could work. Not anyone's hours or requests | Also add, change and delete campaigns, take a planner out of one, and invite or disable planners. They can't pair people up |
| An admin | What a team lead does | Also give out roles |
