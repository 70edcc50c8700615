// Campaigns with planners in them, for a scene to start from. samples.tests lists their shifts.
import server/scenarios { wait }
import ../../share/hours { Hours, TimeOff }
import ../coverage
import ../entries
import ../people
import ../rosters
import ./accounts { signed_in }
import ./lead { add_campaign, add_jezero, change_campaign }
import ./member { Member, entered }
import ./samples { daily, date, elysium, gusev, meridiani }

// A campaign's id, and three of its Mobility planners. A helper that adds Di and Eve returns them
// after the team.
pub data Team { id: Text, ann: Member, bo: Member, cy: Member }

// ## Jezero

// Ann can work days 1, 2 and 3, Bo 3, 4, 5 and 6, and Cy 1, 2 and 8. None of them can work day 7.
pub fn jezero_team() -> Team {
  id = add_jezero()
  Team {
    cy: entered(id, "cy", daily("06:00", "18:00")),
    bo: entered(id, "bo", daily("15:00", "06:00")),
    ann: entered(id, "ann", daily("09:00", "21:00")),
    id,
  }
}

// The same, once Ann and Bo are partners.
pub fn paired_team() -> Team {
  team = jezero_team()
  team.ann.pairs_with(team.id, team.bo)
  team
}

// ## Meridiani

// All three can work every day. Bo has days 1 and 4, and his partner Ann has days 2 and 3.
pub fn meridiani_team() -> Team {
  (id, hours) = (add_campaign(meridiani()), daily("06:00", "22:00"))
  (ann, bo, cy) = (entered(id, "ann", hours), entered(id, "bo", hours), entered(id, "cy", hours))
  ann.pairs_with(id, bo)
  for day, is_anns in [false, true, true, false] {
    ann.send(Server.rosters.assign(id, bo.id, day, is_anns))
  }

  Team { id, ann, bo, cy }
}

// ## Elysium

// Ann has days 1 to 4, and her partner Bo has 5 and 6. Cy can work them all. No mail is waiting.
pub fn elysium_team() -> Team {
  id = add_campaign(elysium())
  ann = entered(id, "ann", daily("20:00", "06:00"))
  bo = entered(id, "bo", daily("22:40", "08:00"))
  cy = entered(id, "cy", daily("20:00", "08:00"))
  ann.pairs_with(id, bo)
  wait(10m)
  Team { id, ann, bo, cy }
}

// The same, just after Ann has taken day 3 off.
pub fn team_with_day_3_off() -> Team {
  team = elysium_team()
  team.ann.takes_off(team.id, 3)
  team
}

// Ann has taken days 2 and 3 off. Cy stands in on day 3, and day 2 is waiting for him.
pub fn team_with_a_stand_in() -> Team {
  team = elysium_team()
  for day in [2, 3] { team.ann.takes_off(team.id, day) }
  team.ann.asks(team.id, team.cy, [2, 3])
  team.cy.accepts(team.id, [3])
  wait(10m)
  team
}

// ## Gusev

// Ann has days 1 and 2, and her partner Bo has day 3. Cy can work days 4, 5 and 6, Di 4 and 5, and
// Eve 5 and 6.
pub fn gusev_team() -> (Team, Member, Member) {
  id = add_campaign(gusev())
  ann = entered(id, "ann", daily("08:00", "18:00"))
  bo = entered(id, "bo", daily("12:00", "20:00"))
  cy = entered(id, "cy", daily("14:00", "02:00"))
  di = entered(id, "di", daily("14:00", "01:59"))
  eve = entered(id, "eve", daily("16:00", "02:00"))
  ann.pairs_with(id, bo)
  (Team { id, ann, bo, cy }, di, eve)
}

// The same, once Cy stands in on days 4 and 6, and Di on day 5. No mail is waiting.
pub fn covered_team() -> (Team, Member, Member) {
  (Team { id, ann, bo, cy }, di, eve) = gusev_team()
  ann.asks(id, cy, [4, 5, 6])
  bo.asks(id, di, [4, 5])
  cy.accepts(id, [4, 6])
  cy.declines(id, [5])
  di.accepts(id, [5])
  wait(10m)
  (Team { id, ann, bo, cy }, di, eve)
}

// Eve can then no longer work day 5.
pub fn take_14_march_off(id: Str, eve: Member) {
  day_off = TimeOff { id: 1, first: date("2027-03-14"), last: date("2027-03-14") }
  eve.saves_hours(id, Hours { ..daily("16:00", "02:00"), time_off: [day_off] })
}

// Changes that each release some of the stand-ins in `covered_team`.
pub type Change =
  | cy_releases_day_4
  | cy_ends_earlier
  | bo_ends_later
  | cy_joins_arm
  | cy_leaves
  | cy_is_disabled
  | cy_is_removed
  | day_6_is_dropped
  | shifts_are_shorter

pub fn make_change(team: Team, change: Change) {
  (Team { id, bo, cy, .. }, lead) = (copy team, signed_in("admin"))
  match change {
    :cy_releases_day_4 => cy.releases(id, cy, 4)
    :cy_ends_earlier => cy.saves_hours(id, daily("14:00", "01:59"))
    :bo_ends_later => bo.saves_hours(id, daily("12:00", "22:00"))
    :cy_joins_arm => cy.saves_hours(id, daily("14:00", "02:00"), "Arm")
    :cy_leaves => cy.send(Server.entries.leave(id))
    :cy_is_disabled => lead.send(Server.people.set_disabled(cy.id, true))
    :cy_is_removed => lead.send(Server.coverage.remove_planner(id, cy.id))
    :day_6_is_dropped => {
      change_campaign(id, campaign => { campaign.timing.day_count = 5 })
      change_campaign(id, campaign => { campaign.timing.day_count = 6 })
    }
    :shifts_are_shorter => change_campaign(id, campaign => { campaign.timing.length.hours = 7 })
  }
}
