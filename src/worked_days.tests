import server/scenarios { TestClient, checkpoint, kill, start, wait }
import ./account { signed_in }
import ./agenda
import ./coverage
import ./entries { entered }
import ./main { play }
import ./matches { Team }
import ./partnerships { send_accept, send_ask }
import ./people { id_of }
import ./rosters { partner_id }
import ./samples { at, daily, date, day_numbers, meridiani }
import ./setup { change_campaign }

with scenarios

// Three Mobility planners who can work all of Meridiani. Bo has days 1 and 4, and his partner Ann
// has days 2 and 3.
pub fn meridiani_team() -> Team {
  (id, hours) = (signed_in("admin").send(Server.setup.add(meridiani())), daily("06:00", "22:00"))
  (ann, bo, cy) = (entered(id, "ann", hours), entered(id, "bo", hours), entered(id, "cy", hours))
  send_ask(id, ann, "bo")
  send_accept(id, bo, "ann")
  for day, is_anns in [false, true, true, false] {
    ann.send(Server.rosters.assign(id, partner_id(id, ann), day, is_anns))
  }

  Team { id, ann, bo, cy }
}

// Waits until this time on this day of March 2027, in UTC.
pub fn wait_until(day: Int, time: Str) {
  moment = date("2027-03-{day.zero_pad(2)}").at(at(time))
  wait(Duration.from_ms(moment.ms() - checkpoint().at))
}

type Ending = bo_ends_it | bo_leaves | bo_is_disabled | lead_splits_them

fn end_partnership(team: Team, ending: Ending = :bo_ends_it) {
  lead = signed_in("admin")
  (id, ann_id, bo_id) = (team.id, id_of(lead, "ann"), id_of(lead, "bo"))
  match ending {
    :bo_ends_it => team.bo.send(Server.partnerships.end(id, ann_id))
    :bo_leaves => team.bo.send(Server.entries.leave(id))
    :bo_is_disabled => lead.send(Server.people.set_disabled(bo_id, true))
    :lead_splits_them => lead.send(Server.coverage.split_pair(id, ann_id, bo_id))
  }
}

// The team, once the partnership has ended partway through Ann's shift on day 2.
fn team_split_on_day_two(ending: Ending = :bo_ends_it) -> Team {
  team = meridiani_team()
  wait_until(11, "12:00")
  end_partnership(team, ending)
  team
}

fn covered_days(id: Str) -> List<Int> {
  day_numbers(signed_in("admin").send(Server.coverage.by_specialty(id))[0].covered)
}

// The days on a planner's list, which have to be those in their calendar file too.
pub fn listed_days(id: Str, planner: TestClient) -> List<Int> {
  days = planner.send(Server.agenda.mine()).map(duty => duty.day + 1)
  file = planner.send(Server.agenda.calendar_file(id))
  expect file.lines().filter_map(line => line.strip_prefix("SUMMARY:Meridiani: day ")?.to_int())
    == days
  days
}

test "however a partnership ends, the days that were worked stay covered" {
  (ending, restarts) = (each(Ending.all), each(false, true))
  play(() => {
    id = team_split_on_day_two(ending).id
    if restarts {
      kill()
      start([])
    }

    expect covered_days(id) == [1, 2]
  })
}

test "however a partnership ends, a shift under way stays on its planner's list until it's over" {
  (ending, restarts) = (each(Ending.all), each(false, true))
  play(() => {
    Team { id, ann, cy, .. } = team_split_on_day_two(ending)
    if restarts {
      kill()
      start([])
    }

    expect listed_days(id, ann) == [2] and listed_days(id, cy).is_empty()
    wait_until(11, "17:39")
    expect listed_days(id, ann) == [2]
    wait_until(11, "17:40")
    expect listed_days(id, ann).is_empty()
  })
}

test "however a partnership ends, the days that were worked fix the times, but not the day count" {
  ending = each(Ending.all)
  play(() => {
    id = team_split_on_day_two(ending).id
    expect change_campaign(id, campaign => { campaign.timing.length.hours = 6 }) fails e
      and e.message.contains("the times are fixed")
    change_campaign(id, campaign => { campaign.timing.day_count = 6 })
    expect covered_days(id) == [1, 2]
  })
}
