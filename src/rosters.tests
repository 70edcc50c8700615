import tasks
import test_tabs { css }
import server/scenarios { kill, start, wait }
import ./helpers/samples { Slot, between, daily }
import ./helpers/scenes { tones }
import ./helpers/teams { Team, jezero_team, paired_team }
import ./main { play }
import ./partnerships

with scenarios

test "both partners see the same roster, even after a restart, and nobody else gets it" {
  play(() => {
    Team { id, ann, bo, cy } = paired_team()
    kill()
    start([])
    expect ann.roster(id) == "ann ann ann bo bo bo . ."
      and bo.roster(id) == "ann ann ann bo bo bo . ."
    expect cy.send(Server.rosters.mine(id)) is none
  })
}

test "new hours pass a day to the partner, open one and fill one, but leave the past alone" {
  play(() => {
    Team { id, ann, .. } = paired_team()
    wait(25h)
    ann.saves_hours(id, daily("06:00", "12:00"))
    expect ann.roster(id) == "ann . bo bo bo bo . ann"
    wait(10 * 24h)
    expect ann.roster(id) == "ann . bo bo bo bo . ann"
  })
}

test "a pair that forms late isn't given the days that have passed" {
  play(() => {
    Team { id, ann, bo, .. } = jezero_team()
    wait(52h)
    ann.pairs_with(id, bo)
    expect ann.roster(id) == ". . ann bo bo bo . ."
  })
}

test "a partnership and its roster are saved together, even if the server crashes" {
  play(() => {
    Team { id, ann, bo, .. } = jezero_team()
    ann.asks_to_pair(id, bo)
    accepting = Server.partnerships.accept(id, bo.offer(id, ann))
    same_call = bo.client.with_header("idempotency-key", "accept")
    _ = simulate(() => same_call.post_call(accepting))
    same_call.send(accepting)
    wait(52h)
    expect ann.roster(id) == "ann ann ann bo bo bo . ."
  })
}

test "a day can't go to someone who can't work it, or change once it has begun" {
  (day, to_me, message) = each(
    (3, true, "Your hours don't contain all of that shift."),
    (6, false, "Your partner's hours don't contain all of that shift."),
    (2, false, "That shift has already begun."),
    (8, true, "This campaign has no such day."),
    (-1, true, "This campaign has no such day."),
  )

  play(() => {
    Team { id, ann, .. } = paired_team()
    wait(79h)
    expect ann.send(Server.rosters.assign(id, ann.partner_id(id), day, to_me)) fails e
      and e.message == message
  })
}

test "evening out undoes a swap, and leaves the other days alone" {
  play(() => {
    Team { id, ann, bo, .. } = jezero_team()
    for planner in [copy ann, copy bo] { planner.saves_hours(id, daily("00:00", "00:00")) }
    ann.pairs_with(id, bo)
    (agreed, bo_id) = (ann.roster(id), ann.partner_id(id))
    ann.send(Server.rosters.assign(id, bo_id, 7, agreed.ends_with("bo")))
    expect ann.roster(id) != agreed
    ann.send(Server.rosters.even_out(id, bo_id))
    expect ann.roster(id) == agreed
  })
}

test "with no swaps to undo, evening out changes nothing, whoever asked and whoever presses it" (
  anns: (Slot, Slot),
  bos: (Slot, Slot),
  does_ann_ask: Bool,
  days_passed: Slot,
) {
  set_time_limit(2m)
  play(() => {
    Team { id, ann, bo, .. } = jezero_team()
    ann.saves_hours(id, between(anns.0, anns.1))
    bo.saves_hours(id, between(bos.0, bos.1))
    if does_ann_ask { ann.asks_to_pair(id, bo) }
    bo.asks_to_pair(id, ann)
    if not does_ann_ask { ann.asks_to_pair(id, bo) }

    agreed = ann.roster(id)
    wait(27h * days_passed)
    for planner in [copy ann, copy bo] {
      planner.send(Server.rosters.even_out(id, planner.partner_id(id)))
      expect ann.roster(id) == agreed
    }
  })
}

test "someone outside a pair can't change its roster or end it" {
  play(() => {
    Team { id, ann, cy, .. } = paired_team()
    bo_id = ann.partner_id(id)
    expect cy.send(Server.rosters.assign(id, bo_id, 2, false)) fails e and e.kind is :forbidden
    expect cy.send(Server.rosters.even_out(id, bo_id)) fails e and e.kind is :forbidden
    expect cy.send(Server.partnerships.end(id, bo_id)) fails e and e.kind is :forbidden
  })
}

test "a day that's handed over just as the partner gives up those hours isn't left with them" {
  play(() => {
    Team { id, ann, bo, .. } = paired_team()
    handing_over = Server.rosters.assign(id, ann.partner_id(id), 2, false)
    simulate(only: [], () => {
      _ = tasks.map_index(2, i => {
        if i == 0 {
          _ = ann.post_call(handing_over)
        } else {
          bo.saves_hours(id, daily("18:00", "06:00"))
        }
      })

      wait(4 * 24h)
      expect ann.roster(id) == "ann ann ann bo bo bo . ."
    })
  })
}

// ## Through the page

test "a pair sees who takes each day, and which days are open" with test_tabs {
  play(() => {
    Team { id, bo, .. } = paired_team()
    wait(52h)
    tab = bo.open_tab("/campaigns/{id}/partner")
    expect tab.texts(css(".stats dt")) == ["Days to come", "You take", "ann takes", "Still open"]
    expect tab.texts(css(".stats dd")) == ["6", "3", "1", "2"]
    expect tones(tab, "g.shift") == "theirs theirs theirs mine mine mine open open"
    expect tab.texts(css(".roster tbody tr:first-child td"))[..4]
      == ["Day 3", "Thu, Mar 4", "15:00–21:00", "ann"]
    expect tab.texts(css(".open-days li")) == ["Days 7–8 · Mar 9 to Mar 10"]
    tab.click("Show past days")
    expect tab.texts(css(".roster td:nth-child(4)")).join(" ")
      == "ann ann ann You You You Open Open"
  })
}

test "partners swap the one day that both can work, and even out again" with test_tabs {
  play(() => {
    Team { id, ann, bo, .. } = paired_team()
    tab = ann.open_tab("/campaigns/{id}/partner")
    expect tab.texts(css("tbody button")) == ["Take off", "Take off", "Take off", "Hand over"]
    tab.click("Hand over day 3")
    bo.saves_hours(id, daily("15:00", "07:00"))
    expect bo.roster(id) == "ann ann bo bo bo bo . ."

    wait(1s)
    for button in each<List<Text>>(["Take day 3"], ["Even out", "Share them out"]) {
      tab.click(button)
    }

    expect bo.roster(id) == "ann ann ann bo bo bo . ."
  })
}

test "a finished campaign's roster can be read, but not changed" with test_tabs {
  play(() => {
    Team { id, ann, .. } = paired_team()
    wait(9 * 24h)
    tab = ann.open_tab("/campaigns/{id}/partner")
    expect tab.texts(css("tbody td:nth-child(4)")).join(" ") == "You You You bo bo bo Open Open"
    expect tab.is_visible("No day to come is open.")
    expect tab.count(css("tbody button")) == 0 and not tab.is_visible("End partnership")
    bo_id = ann.partner_id(id)
    expect ann.send(Server.partnerships.end(id, bo_id)) fails e
      and e.message == "This campaign has finished."
    expect ann.send(Server.rosters.even_out(id, bo_id)) fails e
      and e.message == "This campaign has finished."
  })
}
