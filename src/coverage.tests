import calls { Edit }
import test_tabs { css }
import server/scenarios { move_clock, stored_rows, wait }
import ../share/hours { Hours, TimeOff }
import ./account
import ./helpers/accounts { signed_in }
import ./helpers/lead { add_jezero, change_campaign, who_covers }
import ./helpers/member { entered }
import ./helpers/old_accounts { disable_the_old_way, play_with_old_accounts }
import ./helpers/samples { daily, date, jezero, window }
import ./helpers/scenes { tones }
import ./helpers/teams { Team, paired_team }
import ./main { play }
import ./matches
import ./people
import ./setup

with scenarios

test "a team lead sees what the pairs cover between them, and who is still looking" with test_tabs {
  play(() => {
    Team { id, cy, .. } = paired_team()
    entered(id, "di", daily("18:00", "00:00")).pairs_with(id, cy)
    _ = entered(id, "ed", daily("03:00", "15:00"), "Arm")
    wait(25h)

    tab = signed_in("admin").open_tab("/campaigns/{id}/coverage")
    expect tab.texts(css(".overview .line small")) == ["6 of 7 days", "0 of 7 days"]
    expect tones(tab, ".overview .line:first-of-type rect") == "{"covered ".repeat(6)}open covered"
    expect tab.texts(css(".open-days li")) == ["Day 7 · Mar 9"]
    expect tab.texts(css(".pairs p"))
      == ["ann · 2 days", "bo · 3 days", "cy · 2 days", "di · 1 day"]
    expect tones(tab, ".pairs .line:last-child rect") == "mine mine open theirs open open open mine"

    tab.click(css("[role=tab]", text: "Arm"))
    expect tab.is_visible("No pair has formed yet.") and tab.is_visible("Could work 2 days")
    expect tones(tab, ".unpaired rect") == "plain open open open open open plain plain"
  })
}

test "planners who tie are in alphabetical order, in a ranking and on a lead's screen" {
  names: List<Text> = ["Adam", "de Vries", "Émile", "Zoe"]
  play(() => {
    id = add_jezero()
    for i, name in reverse names {
      planner = entered(id, "p{i}", daily("09:00", "18:00"))
      _ = planner.send(Server.account.rename(Edit.of("p{i}", name)))
    }

    listed = signed_in("admin").send(Server.coverage.by_specialty(id))[0].unpaired
    ranked = entered(id, "ann", daily("09:00", "18:00")).send(Server.matches.list(id))
    expect (listed.map(it => it.planner.name), ranked.map(it => it.name)) == (names, names)
  })
}

test "only a team lead sees the coverage, splits a pair or takes a planner out" with test_tabs {
  play(() => {
    Team { id, ann, bo, cy } = paired_team()
    (lead, ann_id, bo_id) = (signed_in("admin"), bo.partner_id(id), ann.partner_id(id))
    expect cy.send(Server.coverage.by_specialty(id)) fails e and e.kind is :forbidden
    expect cy.send(Server.coverage.split_pair(id, ann_id, bo_id)) fails e and e.kind is :forbidden
    expect cy.send(Server.coverage.remove_planner(id, bo_id)) fails e and e.kind is :forbidden
    expect lead.send(Server.coverage.remove_planner(id, bo_id)) fails e
      and e.message.contains("split the pair first")
    expect lead.send(Server.coverage.split_pair(id, ann_id, "someone")) fails e
      and e.message.contains("aren't partners")

    tab = lead.open_tab("/campaigns/{id}/coverage")
    for button in ["Split ann and bo", "Split them", "Remove bo", "Take them out"] {
      tab.click(button)
    }

    expect tab.texts(css(".unpaired p")) == ["ann", "cy"]
  })
}

test "a planner who is disabled gives up their seat and their hours, even in a finished campaign" {
  (delay, covered) = each((25h, "ann . . . . . . ."), (9 * 24h, "ann ann ann bo bo bo . ."))
  play(() => {
    Team { id, ann, .. } = paired_team()
    wait(delay)
    signed_in("admin").send(Server.people.set_disabled(ann.partner_id(id), true))
    expect ann.roster(id) == "" and who_covers(id) == covered
    expect stored_rows("hours").size == 2
  })
}

test "an account that an earlier release disabled stays in a finished campaign, until it resumes" {
  play_with_old_accounts(() => {
    Team { id, ann, .. } = paired_team()
    wait(9 * 24h)
    disable_the_old_way(ann.partner_id(id))
    signed_in("admin").send(Server.people.set_disabled(ann.partner_id(id), true))
    change_campaign(id, campaign => { campaign.name = "Gale" })
    expect ann.roster(id) == "ann ann ann bo bo bo . ."

    change_campaign(id, campaign => { campaign.timing.day_count = 16 })
    expect ann.roster(id) == ""
    expect ann.send(Server.matches.list(id)).map(it => it.name) == ["cy"]
  })
}

test "a finished campaign's times stay fixed, even if one of its pair has been disabled" {
  play_with_old_accounts(() => {
    Team { id, ann, .. } = paired_team()
    wait(9 * 24h)
    disable_the_old_way(ann.partner_id(id))
    expect change_campaign(id, campaign => {
      campaign.timing.first_date = date("2027-04-01")
    }) fails e and e.message.contains("the times are fixed")

    expect ann.roster(id) == "ann ann ann bo bo bo . ."
  })
}

test "the longest campaign works with ten pairs, whose hours have as many parts as they may" {
  set_time_limit(2m)
  var longest = jezero()
  longest.timing.day_count = 366
  hours = Hours {
    zone: "UTC",
    windows: List.filled_by(14, i => window("{(i + 9).zero_pad(2)}:00", "{i + 10}:00")),
    time_off: List.filled_by(40, id => TimeOff {
      id,
      first: date("2027-03-02"),
      last: date("2027-03-02"),
    }),
  }

  play(() => {
    id = add_jezero()
    for pair in 0..10 {
      asked = entered(id, "bo{pair}", hours)
      entered(id, "ann{pair}", hours).pairs_with(id, asked)
    }

    // Each invitation signed the admin in again, which would have ended an earlier session.
    lead = signed_in("admin")

    // The shift goes round the clock 46 times, and fits on three days of each, less one day off.
    _ = lead.send(Server.setup.update(id, Edit.of(jezero(), longest)))
    covers = lead.send(Server.coverage.by_specialty(id))
    expect covers[0].pairs.size == 10 and covers[0].covered.count(it => it) == 46 * 3 - 1

    // Every pair is split just before the last shift, which none of them can work.
    move_clock(365 * 27h)
    later = signed_in("admin")
    for pair in covers[0].pairs {
      later.send(Server.coverage.split_pair(id, pair.first.id, pair.second.id))
    }

    kept = later.send(Server.coverage.by_specialty(id))
    expect kept[0].covered == covers[0].covered and kept[0].worked.size == 20
    expect kept[0].worked.sum(it => it.days.count(has_worked => has_worked)) == 10 * (46 * 3 - 1)
  })
}
