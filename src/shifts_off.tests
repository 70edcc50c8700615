import calls { Edit }
import tasks
import server/scenarios { checkpoint, kill, start, stored_rows, wait }
import ../share/campaign { Campaign }
import ../share/hours { Hours, TimeOff }
import ./entries { Entry }
import ./helpers/accounts { signed_in }
import ./helpers/lead { add_campaign, change_campaign, who_covers }
import ./helpers/member { Member, entered }
import ./helpers/samples { daily, date, day_numbers, elysium, shift_on }
import ./helpers/scenes { mail_to, wait_until }
import ./helpers/teams { Team, elysium_team, team_with_day_3_off }
import ./main { play }
import ./matches
import ./partnerships
import ./rosters

with scenarios

test "a day that's taken off is open for everyone who sees it, and only the partner is mailed" {
  play(() => {
    (Team { id, ann, bo, .. }, since) = (elysium_team(), checkpoint())
    ann.takes_off(id, 3)
    expect [ann.roster(id), bo.roster(id), who_covers(id)].all(it => it == "ann ann . ann bo bo")
    expect ann.listed_days(id) == [1, 2, 4]
    wait(10m)
    expect mail_to("bo", since) == (1, "Elysium: you have a new roster with ann.")
    expect mail_to("ann", since).0 == 0
  })
}

test "a shift off isn't given back by a swap, by evening out or by a restart" {
  play(() => {
    Team { id, ann, bo, .. } = team_with_day_3_off()
    expect ann.send(Server.rosters.assign(id, bo.id, 2, true)) fails e and e.kind is :invalid
    expect bo.send(Server.rosters.assign(id, ann.id, 2, false)) fails e and e.kind is :invalid
    bo.send(Server.rosters.even_out(id, ann.id))
    expect ann.roster(id) == "ann ann . ann bo bo"
    kill()
    start([])
    expect ann.roster(id) == "ann ann . ann bo bo"
  })
}

// Bo's longer hours contain every shift, so sharing the days out afresh would move another.
test "a day that's taken off goes to a partner who can work it, and no other day moves" {
  play(() => {
    Team { id, ann, bo, .. } = elysium_team()
    bo.saves_hours(id, daily("20:00", "08:00"))
    ann.send(Server.rosters.assign(id, bo.id, 0, false))
    ann.takes_off(id, 3)
    expect ann.roster(id) == "bo ann bo ann bo bo"
    bo.takes_off(id, 3)
    expect ann.roster(id) == "bo ann . ann bo bo"
  })
}

test "only a day of your own can be taken off" {
  play(() => {
    Team { id, ann, cy, .. } = elysium_team()
    expect ann.takes_off(id, 5) fails e and e.message == "Day 5 isn't yours."
    expect cy.takes_off(id, 3) fails e and e.message == "Day 3 isn't yours."
    expect signed_in("admin").send(Server.shifts_off.take_off(id, 2, shift_on(3))) fails e
      and e.kind is :forbidden
    expect ann.send(Server.shifts_off.take_off(id, 6, shift_on(6))) fails e
      and e.message == "This campaign has no such day."
    expect ann.roster(id) == "ann ann ann ann bo bo"

    ann.takes_off(id, 3)
    expect ann.takes_off(id, 3) fails e and e.message == "Day 3 isn't yours."
    ann.asks(id, cy, [3])
    cy.accepts(id, [3])
    expect cy.takes_off(id, 3) fails e
      and e.message == "You're standing in on day 3, so release it instead."
  })
}

test "a day can be taken off until it begins" {
  play(() => {
    Team { id, ann, .. } = elysium_team()
    if each(false, true) {
      wait_until(11, "20:39")
      ann.takes_off(id, 2)
      expect ann.roster(id) == "ann . ann ann bo bo"
    } else {
      wait_until(11, "20:40")
      expect ann.takes_off(id, 2) fails e and e.message == "Day 2 has already begun."
    }
  })
}

test "saving hours leaves a shift off alone, even from an older form and with a new zone" {
  play(() => {
    Team { id, ann, .. } = elysium_team()
    opened = ann.send(Server.entries.mine(id))
    ann.takes_off(id, 3)
    hours = Hours { ..daily("21:00", "07:00"), zone: "Europe/Paris" }
    expect day_numbers(ann.send(Server.entries.preview(id, hours))?.workable else []) == [1, 2, 4]
    typed = Entry { specialty: "Mobility", hours }
    _ = ann.send(Server.entries.save(id, Edit.of(opened, some(typed))))
    expect ann.roster(id) == "ann ann . ann bo bo"
  })
}

fn ranking_for(id: Str, planner: Member) -> List<Text> {
  planner.send(Server.matches.list(id)).map(it => "{it.name} {it.offer.days_together}")
}

test "a shift off outlasts a partnership and counts in a ranking, until its planner leaves" {
  play(() => {
    Team { id, ann, bo, .. } = team_with_day_3_off()
    bo.send(Server.partnerships.end(id, ann.id))
    expect ranking_for(id, bo) == ["cy 6", "ann 5"]
    ann.send(Server.entries.leave(id))
    expect stored_rows("hours").size == 2
    ann.saves_hours(id, daily("20:00", "06:00"))
    expect ann.listed_off(id).is_empty()
    expect ranking_for(id, bo).sorted() == ["ann 6", "cy 6"]
  })
}

test "a shift off keeps its time when the lead corrects the times, and a stale screen is refused" {
  play(() => {
    Team { id, ann, .. } = team_with_day_3_off()
    change_campaign(id, campaign => { campaign.timing.first_date = date("2027-03-09") })
    expect ann.roster(id) == "ann ann ann . bo bo"
    expect ann.takes_off(id, 2) fails e
      and e.message == "The time of day 2 has changed. Take another look."
  })
}

test "a shift off is in one campaign alone, and isn't one of the 40 stretches of time off" {
  time_off = List.filled_by(40, i => {
    day = date("2027-04-{(i % 30 + 1).zero_pad(2)}")
    TimeOff { id: i, first: day, last: day }
  })

  play(() => {
    Team { id, ann, bo, .. } = elysium_team()
    other_id = add_campaign(Campaign { ..elysium(), name: "Gale" })
    for it in [copy id, copy other_id] {
      ann.saves_hours(it, Hours { ..daily("20:00", "06:00"), time_off })
    }

    bo.saves_hours(other_id, daily("22:40", "08:00"))
    ann.pairs_with(other_id, bo)
    ann.takes_off(id, 3)
    expect ann.roster(id) == "ann ann . ann bo bo"
    expect ann.roster(other_id) == "ann ann ann ann bo bo"
  })
}

// Di's hours contain no shift, so Cy has every day of their roster.
test "someone who has taken a shift off isn't offered as a stand-in for it" {
  play(() => {
    Team { id, ann, cy, .. } = team_with_day_3_off()
    cy.pairs_with(id, entered(id, "di", daily("09:00", "10:00")))
    cy.takes_off(id, 3)
    expect ann.offered(id).is_empty() and cy.offered(id).is_empty()
    expect ann.asks(id, cy, [3]) fails e and e.message.starts_with("cy isn't free on day 3.")
  })
}

test "a partner who gets the day is released from standing in on it" {
  play(() => {
    Team { id, ann, cy, .. } = team_with_day_3_off()
    ann.asks(id, cy, [3])
    cy.accepts(id, [3])
    di = entered(id, "di", daily("20:00", "08:00"))
    cy.pairs_with(id, di)
    expect ann.roster(id) == "ann ann cy ann bo bo"
    di.takes_off(id, 3)
    expect ann.roster(id) == "ann ann . ann bo bo" and cy.listed_days(id).has(3)
  })
}

test "shifts off that race with each other, a swap and new hours are all kept" {
  play(() => {
    Team { id, ann, bo, .. } = elysium_team()
    bo.saves_hours(id, daily("22:00", "08:00"))
    simulate(only: [], () => {
      _ = tasks.map_index(4, i => match i {
        0 => ann.takes_off(id, 2)
        1 => ann.takes_off(id, 4)
        2 => ann.saves_hours(id, daily("19:00", "06:00"))
        else => _ = bo.post_call(Server.rosters.assign(id, ann.id, 3, false))
      })

      expect ann.roster(id) == "ann . ann bo bo bo"
    })
  })
}

// ## Canceling

test "a planner's list has their own shifts off that haven't begun, with the soonest first" {
  play(() => {
    Team { id, ann, bo, cy } = team_with_day_3_off()
    ann.takes_off(id, 2)
    bo.takes_off(id, 6)
    wait_until(11, "20:39")
    expect ann.listed_off(id) == [shift_on(2), shift_on(3)]
    expect bo.listed_off(id) == [shift_on(6)] and cy.listed_off(id).is_empty()
    wait_until(11, "20:40")
    expect ann.listed_off(id) == [shift_on(3)]
    expect ann.cancels_off(id, 2) fails e and e.message == "That shift off has already begun."
  })
}

test "canceling a shift off takes the day back, and its stand-in is released and mailed" {
  play(() => {
    Team { id, ann, cy, .. } = team_with_day_3_off()
    expect ann.offered(id) == ["cy 3"]
    ann.asks(id, cy, [3])
    cy.accepts(id, [3])
    expect ann.roster(id) == "ann ann cy ann bo bo"
    wait(10m)
    since = checkpoint()
    ann.cancels_off(id, 3)
    expect ann.roster(id) == "ann ann ann ann bo bo" and cy.listed_days(id).is_empty()
    wait(10m)
    expect mail_to("cy", since) == (1, "Elysium: you're no longer standing in on day 3.")
  })
}

test "canceling one shift off leaves the others, and takes no day back from the partner" {
  play(() => {
    Team { id, ann, bo, .. } = team_with_day_3_off()
    bo.saves_hours(id, daily("22:00", "08:00"))
    ann.takes_off(id, 4)
    ann.cancels_off(id, 4)
    expect ann.roster(id) == "ann ann . bo bo bo" and ann.listed_off(id) == [shift_on(3)]
    ann.send(Server.rosters.assign(id, bo.id, 3, true))
    expect ann.roster(id) == "ann ann . ann bo bo"
  })
}

test "nobody else cancels a shift off, not even the partner or a lead" {
  play(() => {
    Team { id, ann, bo, cy } = team_with_day_3_off()
    for other in [bo, cy] {
      expect other.cancels_off(id, 3) fails e and e.message.starts_with("You don't have that")
    }

    expect signed_in("admin").send(Server.shifts_off.cancel(id, shift_on(3))) fails e
      and e.kind is :forbidden
    expect ann.listed_off(id) == [shift_on(3)]
  })
}

test "a shift off can be canceled after the shifts have moved, with or without a partner" {
  play(() => {
    Team { id, ann, bo, .. } = team_with_day_3_off()
    change_campaign(id, campaign => { campaign.timing.first_date = date("2027-03-09") })
    if each(false, true) { bo.send(Server.partnerships.end(id, ann.id)) }
    expect ann.listed_off(id) == [shift_on(3)]
    ann.cancels_off(id, 3)
    expect day_numbers(ann.send(Server.entries.my_fit(id))?.workable else []) == [1, 2, 3, 4]
  })
}
