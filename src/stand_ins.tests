import calls { Seen }
import tasks
import server/scenarios { kill, start, stored_rows }
import ./agenda
import ./entries
import ./helpers/accounts { signed_in }
import ./helpers/lead { add_campaign, change_campaign, who_covers }
import ./helpers/member { Member, entered }
import ./helpers/samples { at, daily, date, gusev }
import ./helpers/scenes { wait_until }
import ./helpers/teams { Change, Team, covered_team, gusev_team, make_change, take_14_march_off }
import ./main { play }
import ./matches
import ./partnerships
import ./rosters
import ./setup

with scenarios

test "a pair is offered those of their specialty whose hours contain an open day's shift" {
  play(() => {
    (Team { id, ann, bo, cy }, ..) = gusev_team()
    _ = entered(id, "fay", daily("00:00", "00:00"), "Arm")
    _ = entered(id, "gus", daily("08:00", "20:00"))
    expect ann.offered(id) == ["cy 4 5 6", "di 4 5", "eve 5 6"]
    expect bo.offered(id) == ann.offered(id) and cy.offered(id).is_empty()
    wait_until(13, "14:00")
    expect ann.offered(id) == ["cy 5 6", "di 5", "eve 5 6"]
  })
}

test "asking is refused whole, with the reason, if the colleague doesn't qualify for a day" {
  play(() => {
    (Team { id, ann, bo, cy }, di, _) = gusev_team()
    fay = entered(id, "fay", daily("00:00", "00:00"))
    expect ann.asks(id, di, [5, 6]) fails e and e.message.starts_with("di isn't free on day 6.")
    expect ann.asks(id, fay, [4, 3]) fails e and e.message == "Day 3 isn't open."
    expect ann.asks(id, fay, [4, 7]) fails e and e.message == "This campaign has no such day."
    fay.saves_hours(id, daily("00:00", "00:00"), "Arm")
    for unfit in [fay, copy ann, bo, Member { ..cy, id: "nobody" }] {
      expect ann.asks(id, unfit, [4]) fails e and e.message.contains("of your specialty")
    }

    wait_until(13, "14:00")
    expect ann.asks(id, cy, [5, 4]) fails e and e.message == "Day 4 has already begun."
    expect stored_rows("waiting_days").is_empty()
  })
}

test "either partner asks, and either withdraws" {
  play(() => {
    (Team { id, ann, bo, cy }, di, _) = gusev_team()
    ann.asks(id, cy, [4, 5, 6])
    bo.asks(id, di, [4, 5])
    bo.asks(id, cy, [4, 4])
    bo.withdraws(id, cy, [4, 6])
    expect ann.offered(id) == ["cy 4 5? 6", "di 4? 5?", "eve 5 6"]
  })
}

test "nobody asks or withdraws for a pair that they aren't in, not even a lead" {
  play(() => {
    (Team { id, ann, bo, cy }, di, _) = gusev_team()
    ann.asks(id, cy, [4])
    for outsider in [di.client, signed_in("admin")] {
      expect outsider.send(Server.stand_ins.ask(id, bo.id, cy.id, [4])) fails e
        and e.kind is :forbidden
      expect outsider.send(Server.stand_ins.withdraw(id, bo.id, cy.id, [3])) fails e
        and e.kind is :forbidden
    }
  })
}

type Lapse = new_hours | new_specialty | own_seat | pair_can | pair_splits | day_dropped | new_times

test "a waiting day lapses for good once its colleague doesn't qualify" {
  lapse = each(Lapse.all)
  play(() => {
    (Team { id, ann, bo, cy }, di, _) = gusev_team()
    ann.asks(id, cy, [6])
    match lapse {
      :new_hours => for until in ["01:59", "02:00"] { cy.saves_hours(id, daily("14:00", until)) }
      :new_specialty => {
        cy.saves_hours(id, daily("14:00", "02:00"), "Arm")
        cy.saves_hours(id, daily("14:00", "02:00"))
      }
      :own_seat => {
        cy.pairs_with(id, di)
        di.send(Server.partnerships.end(id, cy.id))
      }
      :pair_can => for until in ["02:00", "20:00"] { bo.saves_hours(id, daily("12:00", until)) }
      :pair_splits => {
        bo.send(Server.partnerships.end(id, ann.id))
        ann.pairs_with(id, bo)
      }
      :day_dropped => {
        change_campaign(id, campaign => { campaign.timing.day_count = 5 })
        change_campaign(id, campaign => { campaign.timing.day_count = 6 })
      }
      :new_times => change_campaign(id, campaign => { campaign.timing.length.hours = 7 })
    }

    expect ann.offered(id)[0] == "cy 4 5 6" and stored_rows("waiting_days").is_empty()
  })
}

test "a waiting day outlasts changes that leave its colleague qualified" {
  play(() => {
    (Team { id, ann, bo, cy }, ..) = gusev_team()
    ann.asks(id, cy, [4, 5, 6])
    cy.saves_hours(id, daily("14:00", "01:59"))
    ann.send(Server.rosters.even_out(id, bo.id))
    change_campaign(id, campaign => { campaign.timing.day_count = 7 })
    expect ann.offered(id)[0] == "cy 4? 5?"
  })
}

// ## Answering

test "the first colleague to accept a day gets it, and an old screen is refused whole" {
  play(() => {
    (Team { id, ann, bo, cy }, di, _) = gusev_team()
    ann.asks(id, cy, [4, 5, 6])
    bo.asks(id, di, [4, 5])
    ann.asks(id, di, [4])
    expect di.waiting_days(id) == ["bo 4", "bo 5"]
    old_screen = di.sees(id, [4, 5]).reversed()
    cy.accepts(id, [4, 6])
    cy.declines(id, [5])
    expect di.send(Server.stand_ins.accept(id, old_screen)) fails e
      and e.message.starts_with("Day 4 isn't waiting for you.")
    expect ann.offered(id) == ["cy 5", "di 5?", "eve 5"] and di.waiting_days(id) == ["bo 5"]
    expect ann.asks(id, cy, [4]) fails e and e.message == "Day 4 isn't open."
    expect ann.withdraws(id, cy, [4]) fails e and e.message == "cy has already accepted day 4."

    bo.asks(id, cy, [5])
    expect cy.waiting_days(id) == ["bo 5"]
    di.accepts(id, [5])
    expect ann.offered(id).is_empty() and stored_rows("waiting_days").is_empty()
  })
}

test "nobody accepts a day that wasn't asked of them, or that has been withdrawn" {
  play(() => {
    (Team { id, ann, bo, cy }, di, _) = gusev_team()
    ann.asks(id, cy, [4])
    accepting = Server.stand_ins.accept(id, cy.sees(id, [4]))
    expect di.send(accepting) fails e and e.message.contains("isn't waiting for you")
    expect signed_in("admin").send(accepting) fails e and e.kind is :forbidden
    di.send(Server.stand_ins.decline(id, cy.sees(id, [4])))
    expect cy.waiting_days(id) == ["ann 4"]
    bo.withdraws(id, cy, [4])
    expect cy.send(accepting) fails e and e.message.contains("isn't waiting for you")
    expect stored_rows("stand_ins").is_empty()
  })
}

test "accepting is refused with the reason, if the day no longer suits the colleague" {
  reason = each("Your hours", "You already have a seat", "Day 4 has already", "The time of day 4")
  play(() => {
    (Team { id, ann, cy, .. }, _, eve) = gusev_team()
    ann.asks(id, cy, [4])
    old_screen = cy.sees(id, [4])
    match reason {
      "Your hours" => cy.saves_hours(id, daily("14:01", "02:00"))
      "You already have a seat" => cy.pairs_with(id, eve)
      "Day 4 has already" => wait_until(13, "14:00")
      else => {
        change_campaign(id, campaign => { campaign.timing.length.hours = 7 })
        ann.asks(id, cy, [4])
      }
    }

    expect cy.send(Server.stand_ins.accept(id, old_screen)) fails e
      and e.message.starts_with(reason)
    expect cy.waiting_days(id).is_empty() == (reason != "The time of day 4")
  })
}

test "a colleague whom two pairs ask for one day can stand in for only one" {
  play(() => {
    (Team { id, ann, cy, .. }, ..) = gusev_team()
    gus = entered(id, "gus", daily("08:00", "18:00"))
    gus.pairs_with(id, entered(id, "hal", daily("12:00", "20:00")))
    for asker in [copy ann, copy gus] { asker.asks(id, cy, [4]) }
    expect cy.accepts(id, [4]) fails e and e.message == "You can only take one seat on day 4."
    from_gus = cy.sees(id, [4], from: "gus")
    cy.accepts(id, [4], from: "ann")
    expect cy.send(Server.stand_ins.accept(id, from_gus)) fails e
      and e.message == "You already have a seat on day 4."
    expect gus.offered(id) == ["cy 5 6", "di 4 5", "eve 5 6"]
    expect gus.asks(id, cy, [4]) fails e and e.message.starts_with("cy isn't free on day 4.")
  })
}

test "if two colleagues accept a day at the same moment, exactly one gets it" {
  play(() => {
    (Team { id, ann, .. }, di, eve) = gusev_team()
    colleagues = [di, eve]
    for colleague in colleagues { ann.asks(id, colleague, [5]) }
    accepting = Server.stand_ins.accept(id, colleagues[0].sees(id, [5]))
    simulate(only: [], () => {
      statuses = tasks.map_index(2, i => colleagues[i].post_call(accepting).status())
      expect statuses.sorted() == [200, 400] and stored_rows("stand_ins").size == 1
    })
  })
}

// ## Releasing

test "the stand-in or either partner releases a day, and old requests don't come back" {
  who = each(0..3)
  play(() => {
    (Team { id, ann, bo, cy }, di, _) = covered_team()
    expect di.releases(id, cy, 4) fails e and e.message.contains("isn't yours to release")
    expect signed_in("admin").send(Server.stand_ins.release(id, cy.id, 3)) fails e
      and e.kind is :forbidden
    [copy ann, bo, copy cy][who].releases(id, cy, 4)
    expect ann.offered(id) == ["cy 4", "di 4"] and di.waiting_days(id).is_empty()
  })
}

test "a day can't be released once its shift has begun" {
  play(() => {
    (Team { id, ann, cy, .. }, ..) = covered_team()
    wait_until(13, "14:00")
    for planner in [ann, copy cy] {
      expect planner.releases(id, cy, 4) fails e and e.message == "Day 4 has already begun."
    }
  })
}

// ## The stand-in's own roster

// Whichever of the two stands in, the totals alone would give day 5 to one of them.
test "a stand-in's own roster gives that day to their partner, and it can't be swapped" {
  does_di_stand_in = each(true, false)
  play(() => {
    (Team { id, ann, .. }, di, eve) = gusev_team()
    (stand_in, partner) = if does_di_stand_in { (copy di, copy eve) } else { (copy eve, copy di) }
    ann.asks(id, stand_in, [5])
    stand_in.accepts(id, [5])
    di.pairs_with(id, eve)
    roster = if does_di_stand_in { ". . . di eve eve" } else { ". . . di di eve" }
    expect di.roster(id) == roster
    di.send(Server.rosters.even_out(id, eve.id))
    expect di.roster(id) == roster

    expect stand_in.send(Server.rosters.assign(id, partner.id, 4, true)) fails e
      and e.message == "You're standing in for another pair that day."
    expect partner.send(Server.rosters.assign(id, stand_in.id, 4, false)) fails e
      and e.message == "Your partner is standing in for another pair that day."
    expect stored_rows("stand_ins").size == 1
  })
}

test "if only the stand-in can work their own pair's day, that seat comes first" {
  play(() => {
    (Team { id, ann, .. }, di, eve) = covered_team()
    di.pairs_with(id, eve)
    take_14_march_off(id, eve)
    expect di.roster(id) == ". . . di di eve" and ann.offered(id) == ["cy 5"]
    expect ann.roster(id) == "ann ann bo cy . cy" and di.listed_days(id) == [4, 5]
  })
}

test "a colleague who has a partner qualifies on the days that they don't have, until they take one" {
  play(() => {
    (Team { id, ann, .. }, di, eve) = gusev_team()
    di.pairs_with(id, eve)
    di.send(Server.rosters.assign(id, eve.id, 4, false))
    ann.asks(id, di, [5])
    expect ann.offered(id) == ["cy 4 5 6", "di 5?"]
    for to_me in [true, false] { di.send(Server.rosters.assign(id, eve.id, 4, to_me)) }
    expect ann.offered(id) == ["cy 4 5 6", "di 5"]
  })
}

test "if two who stand in on the same day pair up, just one of them is released" {
  play(() => {
    (Team { id, ann, .. }, di, eve) = covered_team()
    gus = entered(id, "gus", daily("08:00", "18:00"))
    gus.pairs_with(id, entered(id, "hal", daily("12:00", "20:00")))
    gus.asks(id, eve, [5])
    eve.accepts(id, [5])
    di.pairs_with(id, eve)
    is_dis = di.roster(id) == ". . . di di eve"
    expect is_dis or di.roster(id) == ". . . di eve eve"
    expect ann.offered(id).has("cy 5") == is_dis and gus.offered(id).has("cy 5") != is_dis
  })
}

test "days as a stand-in count in no ranking, and in no totals that are evened out" {
  play(() => {
    (Team { id, cy, .. }, ..) = covered_team()
    expect cy.send(Server.matches.list(id)).map(it => it.offer.days_together) == [3, 3]

    // Cy's partner has to take days 4 and 6, so Cy gets one more of the four that both can work.
    gus = entered(id, "gus", daily("00:00", "00:00"))
    cy.saves_hours(id, daily("00:00", "00:00"))
    cy.pairs_with(id, gus)
    cy.send(Server.rosters.even_out(id, gus.id))
    takers = cy.takers(id)
    expect takers[3] == "gus" and takers[5] == "gus" and takers.count(it => it == "cy") == 3
  })
}

// ## What's shown

test "the pair and the lead see who stands in, and the days are on the stand-in's list" {
  then = each("nothing", "restart", "even out")
  play(() => {
    (Team { id, ann, bo, cy }, di, eve) = covered_team()
    if then == "even out" { bo.send(Server.rosters.even_out(id, ann.id)) }
    if then == "restart" {
      kill()
      start([])
    }

    for shown in [ann.roster(id), bo.roster(id), who_covers(id)] {
      expect shown == "ann ann bo cy di cy"
    }

    expect [cy, di, eve, ann].map(it => it.listed_days(id)) == [[4, 6], [5], [], [1, 2]]
  })
}

test "a day that's only waiting is still open" {
  play(() => {
    (Team { id, ann, cy, .. }, ..) = gusev_team()
    ann.asks(id, cy, [4, 5, 6])
    expect ann.roster(id) == "ann ann bo . . ." and who_covers(id) == "ann ann bo . . ."
    expect cy.listed_days(id).is_empty() and cy.roster(id) == ""
  })
}

table roster_after(change: Change) -> Str {
  :cy_releases_day_4                    => "ann ann bo . di cy"
  :cy_ends_earlier or :day_6_is_dropped => "ann ann bo cy di ."
  :bo_ends_later                        => "ann ann bo bo di cy"
  :cy_joins_arm or :cy_leaves or :cy_is_disabled or :cy_is_removed => "ann ann bo . di ."
  :shifts_are_shorter                   => "ann ann bo . . ."
}

test "a change releases just the days that it spoils" {
  change = each(Change.all)
  play(() => {
    (team, ..) = covered_team()
    make_change(team, change)
    expect team.ann.roster(team.id) == roster_after(change)
    expect who_covers(team.id) == roster_after(change)
  })
}

test "a day as a stand-in clashes with a shift in another campaign that it overlaps" {
  var gale = gusev()
  gale.timing.first_date = date("2027-03-13")
  gale.timing.first_start = at("17:00")
  gale.timing.day_count = 1
  play(() => {
    (Team { ann, cy, .. }, ..) = covered_team()
    id = add_campaign(gale)
    ann.saves_hours(id, daily("08:00", "18:00"))
    cy.saves_hours(id, daily("14:00", "02:00"))
    ann.pairs_with(id, cy)
    duties = cy.send(Server.agenda.mine())
    expect duties.map(it => (it.day + 1, it.is_stand_in, it.has_clash))
      == [(4, true, true), (1, false, true), (6, true, false)]
  })
}

// ## Worked days

test "a partnership's end keeps a stand-in's shift that has begun, and releases the rest" {
  (time, day_4, listed) = each<(Str, Str, List<Int>)>(("13:59", ".", []), ("14:00", "cy", [4]))
  play(() => {
    (Team { id, ann, bo, cy }, di, _) = covered_team()
    wait_until(13, time)
    bo.send(Server.partnerships.end(id, ann.id))
    expect who_covers(id) == "ann ann bo {day_4} . ." and di.listed_days(id).is_empty()
    wait_until(13, "21:59")
    expect cy.listed_days(id) == listed
    wait_until(13, "22:00")
    expect cy.listed_days(id).is_empty()

    cy.send(Server.entries.leave(id))
    ann.pairs_with(id, bo)
    expect who_covers(id) == "ann ann bo {day_4} . ." and ann.roster(id) == ". . . . . ."
  })
}

test "a stand-in's shift that has begun stays under its specialty, whatever becomes of them" {
  change = each<Change>(:cy_joins_arm, :cy_leaves, :cy_is_disabled, :cy_is_removed)
  play(() => {
    (team, ..) = covered_team()
    Team { id, ann, bo, .. } = copy team
    wait_until(13, "14:00")
    make_change(team, change)
    expect ann.roster(id) == "ann ann bo cy di ." and who_covers(id) == ann.roster(id)
    bo.send(Server.partnerships.end(id, ann.id))
    expect who_covers(id) == "ann ann bo cy . ." and who_covers(id, specialty: 1) == ". . . . . ."
  })
}

test "new hours don't take away a stand-in's shift that has begun" {
  play(() => {
    (Team { id, ann, bo, cy }, ..) = covered_team()
    wait_until(13, "14:00")
    bo.saves_hours(id, daily("12:00", "22:00"))
    cy.saves_hours(id, daily("18:00", "02:00"))
    expect ann.roster(id) == "ann ann bo cy di cy" and cy.listed_days(id) == [4, 6]
  })
}

test "a stand-in's shift fixes the campaign's times, even if the pair has worked none" {
  does_pair_split = each(false, true)
  play(() => {
    (Team { id, ann, bo, cy }, ..) = gusev_team()
    for planner in [copy ann, copy bo] { planner.saves_hours(id, daily("02:00", "03:00")) }
    ann.asks(id, cy, [4])
    cy.accepts(id, [4])
    wait_until(13, "14:00")
    if does_pair_split { bo.send(Server.partnerships.end(id, ann.id)) }
    expect change_campaign(id, campaign => { campaign.timing.length.hours = 7 }) fails e
      and e.message.contains("the times are fixed")
    change_campaign(id, campaign => { campaign.timing.day_count = 5 })
    expect who_covers(id) == ". . . cy ."
  })
}

test "a stand-in doesn't get a worked day by a correction that moves their shift into the past" {
  play(() => {
    (Team { id, .. }, ..) = covered_team()
    change_campaign(id, campaign => { campaign.timing.first_date = date("2027-02-24") })
    expect who_covers(id) == ". . . . . ." and stored_rows("worked").is_empty()
  })
}

test "a stand-in who is disabled after the campaign has no hours, but is still named" {
  play(() => {
    (team, ..) = covered_team()
    wait_until(17, "12:00")
    make_change(team, :cy_is_disabled)
    expect stored_rows("hours").all(row => not row.key.contains(team.cy.id))
    expect stored_rows("hours").size == 4
    expect team.ann.roster(team.id) == "ann ann bo cy di cy"
    expect who_covers(team.id) == "ann ann bo cy di cy"
  })
}

test "deleting a campaign deletes its stand-ins and its waiting days" {
  play(() => {
    (Team { id, ann, cy, .. }, _, eve) = covered_team()
    cy.releases(id, cy, 6)
    ann.asks(id, eve, [6])
    wait_until(13, "14:00")
    signed_in("admin").send(Server.setup.delete(id, Seen.of(gusev())))
    for table in ["stand_ins", "waiting_days", "worked"] { expect stored_rows(table).is_empty() }
  })
}
