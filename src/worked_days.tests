import calls { Seen }
import tasks
import test_tabs { css }
import server/scenarios { kill, move_clock, start, stored_rows }
import ../share/campaign { Specialties }
import ./coverage
import ./entries
import ./helpers/accounts { signed_in }
import ./helpers/lead { change_campaign, who_covers }
import ./helpers/old_accounts { disable_the_old_way, play_with_old_accounts }
import ./helpers/samples { daily, meridiani }
import ./helpers/scenes { tones, wait_until }
import ./helpers/teams { Team, meridiani_team }
import ./main { play }
import ./partnerships
import ./people
import ./rosters
import ./setup

with scenarios

type Ending = bo_ends_it | bo_leaves | bo_is_disabled | lead_splits_them

fn end_partnership(team: Team, ending: Ending = :bo_ends_it) {
  lead = signed_in("admin")
  (id, ann_id, bo_id) = (team.id, team.ann.id, team.bo.id)
  match ending {
    :bo_ends_it => team.bo.send(Server.partnerships.end(id, ann_id))
    :bo_leaves => team.bo.send(Server.entries.leave(id))
    :bo_is_disabled => lead.send(Server.people.set_disabled(bo_id, true))
    :lead_splits_them => lead.send(Server.coverage.split_pair(id, ann_id, bo_id))
  }
}

// The team, once the partnership has ended partway through Ann's shift on day 2.
fn team_split_on_day_two(ending: Ending = :bo_ends_it) -> Team {
  team = meridiani_team()
  wait_until(11, "12:00")
  end_partnership(team, ending)
  team
}

test "however a partnership ends, the days that were worked stay covered" {
  (ending, restarts) = (each(Ending.all), each(false, true))
  play(() => {
    id = team_split_on_day_two(ending).id
    if restarts {
      kill()
      start([])
    }

    expect who_covers(id) == "bo ann . ."
  })
}

test "however a partnership ends, a shift under way stays on its planner's list until it's over" {
  (ending, restarts) = (each(Ending.all), each(false, true))
  play(() => {
    Team { id, ann, cy, .. } = team_split_on_day_two(ending)
    if restarts {
      kill()
      start([])
    }

    expect ann.listed_days(id) == [2] and cy.listed_days(id).is_empty()
    wait_until(11, "17:39")
    expect ann.listed_days(id) == [2]
    wait_until(11, "17:40")
    expect ann.listed_days(id).is_empty()
  })
}

test "however a partnership ends, the days that were worked fix the times, but not the day count" {
  ending = each(Ending.all)
  play(() => {
    id = team_split_on_day_two(ending).id
    expect change_campaign(id, campaign => { campaign.timing.length.hours = 6 }) fails e
      and e.message.contains("the times are fixed")
    change_campaign(id, campaign => { campaign.timing.day_count = 6 })
    expect who_covers(id) == "bo ann . . . ."
  })
}

test "a shift is kept from the minute that it begins" {
  (time, covered) = each(("09:39", "bo . . ."), ("09:40", "bo ann . ."))
  play(() => {
    team = meridiani_team()
    wait_until(11, time)
    end_partnership(team)
    expect who_covers(team.id) == covered
  })
}

test "a partnership that ends before its first shift keeps nothing, and the times can change" {
  play(() => {
    team = meridiani_team()
    wait_until(10, "08:59")
    end_partnership(team)
    wait_until(10, "12:00")
    expect who_covers(team.id) == ". . . ." and stored_rows("worked").is_empty()
    change_campaign(team.id, campaign => { campaign.timing.length.hours = 6 })
  })
}

test "a new pair starts afresh, even if it's the same two, and their days are kept too" {
  name = each("cy", "bo")
  play(() => {
    Team { id, ann, bo, cy } = team_split_on_day_two()
    partner = if name == "cy" { cy } else { bo }
    wait_until(11, "13:00")
    ann.pairs_with(id, partner)
    roster = ann.roster(id)
    expect roster == ". . ann {name}" or roster == ". . {name} ann"
    (third, fourth) = if roster == ". . ann {name}" { ("ann", name) } else { (name, "ann") }
    expect ann.listed_days(id) == [2, if third == "ann" { 3 } else { 4 }]
    expect who_covers(id) == "bo ann {third} {fourth}"

    wait_until(12, "12:00")
    partner.send(Server.partnerships.end(id, partner.partner_id(id)))
    expect who_covers(id) == "bo ann {third} ."
  })
}

test "evening out ignores the days from earlier partnerships" {
  play(() => {
    team = meridiani_team()
    Team { id, ann, cy, .. } = copy team
    wait_until(12, "12:00")
    change_campaign(id, campaign => { campaign.timing.day_count = 5 })
    end_partnership(team)
    ann.pairs_with(id, cy)
    ann.send(Server.rosters.even_out(id, ann.partner_id(id)))
    expect ann.roster(id) == ". . . ann cy"
  })
}

test "worked days stay under their specialty, whoever moves on, until the campaign is deleted" {
  play(() => {
    Team { id, ann, bo, cy } = team_split_on_day_two()
    ann.saves_hours(id, daily("06:00", "22:00"), "Arm")
    for planner in [copy bo, cy] { planner.send(Server.entries.leave(id)) }
    expect bo.send(Server.entries.mine(id)) is none and stored_rows("hours").size == 1
    expect who_covers(id) == "bo ann . ." and who_covers(id, specialty: 1) == ". . . ."
    expect ann.listed_days(id) == [2]
    expect stored_rows("worked").map(row => row.value).sorted() == [`{"days":[0]}`, `{"days":[1]}`]

    expect change_campaign(id, campaign => {
      campaign.specialties = each<Specialties>(["Arm"], ["Driving", "Arm"])
    }) fails e
      and e.message == "Shifts have been worked in Mobility, so it can't be removed or renamed."

    signed_in("admin").send(Server.setup.delete(id, Seen.of(meridiani())))
    expect stored_rows("worked").is_empty()
  })
}

test "deleting a campaign leaves no record of a current pair's days, and spares other campaigns'" {
  play(() => {
    (other, lead) = (meridiani_team(), signed_in("admin"))
    id = lead.send(Server.setup.add(meridiani()))
    for planner in [copy other.ann, copy other.cy] {
      planner.saves_hours(id, daily("06:00", "22:00"))
    }

    other.ann.pairs_with(id, other.cy)
    wait_until(11, "12:00")
    end_partnership(other)
    lead.send(Server.setup.delete(id, Seen.of(meridiani())))
    expect stored_rows("worked").size == 2 and who_covers(other.id) == "bo ann . ."
  })
}

test "a shift under way is off the list of a planner who has left, but is still theirs" {
  play(() => {
    Team { id, ann, .. } = meridiani_team()
    wait_until(11, "12:00")
    ann.send(Server.entries.leave(id))
    expect ann.listed_days(id).is_empty() and who_covers(id) == "bo ann . ."
    ann.saves_hours(id, daily("00:00", "01:00"), "Arm")
    expect ann.listed_days(id) == [2]
  })
}

test "resuming a campaign keeps the days of a planner whom an earlier release disabled" {
  play_with_old_accounts(() => {
    team = meridiani_team()
    wait_until(13, "12:00")
    disable_the_old_way(team.ann.partner_id(team.id))
    change_campaign(team.id, campaign => { campaign.timing.day_count = 6 })
    expect who_covers(team.id) == "bo ann ann bo . ."
  })
}

test "if the clock is set back, a day that was kept isn't covered early, and can't be dropped" {
  play(() => {
    Team { id, ann, .. } = team_split_on_day_two()
    move_clock(-48h)
    expect who_covers(id) == ". . . ." and ann.listed_days(id).is_empty()
    expect change_campaign(id, campaign => { campaign.timing.day_count = 1 }) fails e
      and e.message == "That would drop a day that has been worked."
    move_clock(48h)
    expect who_covers(id) == "bo ann . ."
  })
}

test "the days are kept once if a partnership is ended in every way at the same time" {
  play(() => {
    team = meridiani_team()
    wait_until(11, "12:00")
    simulate(only: [], () => {
      _ = tasks.map_index(Ending.all.size, i => {
        end_partnership(team, Ending.all[i]) catch e {
          expect e.kind is :invalid | :forbidden | :signed_out
        }
      })

      expect stored_rows("worked").map(row => row.value).sorted()
        == [`{"days":[0]}`, `{"days":[1]}`]
    })
  })
}

test "a partnership's end and its worked days are saved together, even if the server crashes" {
  play(() => {
    Team { id, bo, .. } = meridiani_team()
    wait_until(11, "12:00")
    ending = Server.partnerships.end(id, bo.partner_id(id))
    same_call = bo.client.with_header("idempotency-key", "end")
    _ = simulate(() => same_call.post_call(ending))
    same_call.send(ending)
    expect who_covers(id) == "bo ann . ."
  })
}

// ## Through the page

test "a lead who splits a pair is told what's kept, and then sees who worked each day"
    with test_tabs {
  play(() => {
    id = meridiani_team().id
    wait_until(12, "12:00")
    tab = signed_in("admin").open_tab("/campaigns/{id}/coverage")
    expect tab.count(css(".worked")) == 0
    tab.click("Split ann and bo")
    expect tab.has_text(css("dialog"), "Each shift that has begun stays with whoever took it.")
    tab.click("Split them")

    expect tones(tab, ".overview .line:first-of-type rect") == "covered covered covered open"
    expect tab.texts(css(".open-days li")) == ["Day 4 · Mar 13"]
    expect tab.is_visible("There's no pair now.")
    expect tab.texts(css(".worked p")) == ["ann", "bo"]
    expect tab.texts(css(".worked small")) == ["Days 2–3", "Day 1"]
    expect tones(tab, ".worked .line:last-child rect") == "covered open open open"

    tab.click(css("[role=tab]", text: "Arm"))
    expect tab.count(css(".worked")) == 0
  })
}

test "a planner whose partnership ends during their shift still sees it, and can download it"
    with test_tabs {
  play(() => {
    Team { id, ann, bo, .. } = meridiani_team()
    wait_until(11, "12:00")
    bos = bo.open_tab("/campaigns/{id}/partner")
    bos.click("End partnership")
    expect bos.has_text(css("dialog"), "Each shift that has begun stays with whoever took it.")
    bos.click("End it")
    expect bos.is_visible("Ask ann to pair up") and not bos.is_visible("Download my shifts")

    tab = ann.open_tab("/")
    expect tab.texts(css(".duties a")) == ["Meridiani, day 2"]
    tab.click("Meridiani, day 2")
    expect tab.has_text(css(".prompt"), "day 2 is still yours: Thu, Mar 11, 09:40–17:40.")
    tab.click("Download my shifts")
    expect tab.downloads()[0].text().contains("DTSTART:20270311T094000Z\r\nDTEND:20270311T174000Z")
  })
}
