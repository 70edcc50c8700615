import tasks
import test_tabs { css }
import server/scenarios { wait }
import ./entries
import ./helpers/accounts { signed_in }
import ./helpers/member { Member, invited }
import ./helpers/samples { daily }
import ./helpers/teams { Team, jezero_team, paired_team }
import ./main { play }
import ./matches

with scenarios

fn standings(id: Str, planner: Member) -> List<Text> {
  planner.send(Server.matches.list(id)).map(it => "{it.name} {it.standing.name}").sorted()
}

test "only the planner who was asked can accept, and only while the request stands" {
  play(() => {
    Team { id, ann, bo, cy } = jezero_team()
    ann.asks_to_pair(id, bo)
    expect ann.agrees_to_pair(id, bo) fails e and e.message.contains("isn't open")
    expect cy.agrees_to_pair(id, ann) fails e and e.message.contains("isn't open")
    for outsider in [invited("mal").client, signed_in("admin")] {
      expect outsider.send(Server.partnerships.accept(id, bo.offer(id, ann))) fails e
        and e.kind is :forbidden
    }

    ann.send(Server.partnerships.withdraw(id, bo.id))
    expect bo.agrees_to_pair(id, ann) fails e and e.message.contains("withdrawn")
  })
}

test "nobody can ask themselves, another specialty, or someone who has left" {
  play(() => {
    Team { id, ann, bo, cy } = jezero_team()
    asking_bo = Server.partnerships.ask(id, ann.offer(id, bo))
    ann.send(asking_bo)
    expect bo.send(asking_bo) fails e and e.message == "You can't be your own partner."
    bo.saves_hours(id, daily("15:00", "06:00"), "Arm")
    expect ann.send(asking_bo) fails e and e.message == "bo has a different specialty from yours."
    bo.saves_hours(id, daily("15:00", "06:00"))
    expect standings(id, ann) == ["bo not_asked", "cy not_asked"]
    bo.send(Server.entries.leave(id))
    expect cy.send(asking_bo) fails e and e.kind is :not_found
  })
}

test "a request isn't accepted if the days have changed, or the campaign has finished" {
  play(() => {
    Team { id, ann, bo, .. } = jezero_team()
    ann.asks_to_pair(id, bo)
    accepting = Server.partnerships.accept(id, bo.offer(id, ann))
    ann.saves_hours(id, daily("09:00", "10:00"))
    expect bo.send(accepting) fails e and e.message.contains("Take another look")
    wait(9 * 24h)
    expect bo.agrees_to_pair(id, ann) fails e and e.message.contains("has finished")
  })
}

test "partners are out of the rankings and keep their specialty, until one of them leaves" {
  play(() => {
    Team { id, ann, bo, cy } = paired_team()
    expect standings(id, cy).is_empty() and standings(id, ann).is_empty()
    expect bo.saves_hours(id, daily("15:00", "06:00"), "Arm") fails e
      and e.message.contains("End your partnership")
    bo.send(Server.entries.leave(id))
    expect standings(id, cy) == ["ann not_asked"]
  })
}

test "a request from before a partnership doesn't come back when that ends" {
  play(() => {
    Team { id, ann, bo, cy } = jezero_team()
    for (asker, asked) in [(ann, cy), (bo, cy), (ann, bo)] { asker.asks_to_pair(id, asked) }
    bo.agrees_to_pair(id, ann)
    ann.send(Server.partnerships.end(id, bo.id))
    expect standings(id, cy) == ["ann not_asked", "bo not_asked"]
  })
}

type Detour = change_specialty | leave | pair_up

test "a request stays declined, whatever either planner does in between" {
  (name, detour) = (each("ann", "bo"), each(Detour.all))
  play(() => {
    Team { id, ann, bo, cy } = jezero_team()
    ann.asks_to_pair(id, bo)
    bo.send(Server.partnerships.decline(id, ann.id))

    (planner, hours) = (if name == "ann" { copy ann } else { copy bo }, daily("09:00", "21:00"))
    match detour {
      :change_specialty => planner.saves_hours(id, hours, "Arm")
      :leave => planner.send(Server.entries.leave(id))
      :pair_up => {
        planner.pairs_with(id, cy)
        cy.send(Server.entries.leave(id))
      }
    }

    planner.saves_hours(id, hours)
    expect ann.asks_to_pair(id, bo) fails e and e.message.contains("bo has declined")
  })
}

test "three planners who ask in a ring all accept at once, and one pair forms" {
  play(() => {
    Team { id, ann, bo, cy } = jezero_team()
    planners = [ann, bo, cy]
    for i in 0..3 { planners[i].asks_to_pair(id, planners[(i + 1) % 3]) }
    offers = List.filled_by(3, i => planners[i].offer(id, planners[(i + 2) % 3]))
    simulate(only: [], () => {
      replies =
        tasks.map_index(3, i => planners[i].post_call(Server.partnerships.accept(id, offers[i])))
      expect replies.map(reply => Int(reply.status())).sorted() == [200, 400, 400]
    })
  })
}

test "two planners who ask each other at once are partners" {
  play(() => {
    Team { id, ann, bo, cy } = jezero_team()
    asks = [(copy ann, ann.offer(id, bo)), (copy bo, bo.offer(id, ann))]
    simulate(only: [], () => {
      _ = tasks.map_index(2, i => asks[i].0.send(Server.partnerships.ask(id, asks[i].1)))
      expect standings(id, cy).is_empty()
    })
  })
}

// ## Through the page

test "one planner asks, the other accepts, and either can end it" with test_tabs {
  play(() => {
    Team { id, ann, bo, .. } = jezero_team()
    (anns, bos) = (ann.open_tab("/campaigns/{id}/partner"), bo.open_tab("/campaigns/{id}/partner"))
    anns.click("Ask bo to pair up")
    wait(5s)
    expect anns.is_visible("Waiting") and bos.is_visible("1 asked")

    bos.set_network(each(:ok, :lost_reply(1)))
    bos.click("Accept ann")
    wait(45s)
    expect anns.is_visible("You share a seat with bo") and bos.is_visible("Our roster")
    expect not bos.has_text(css("body"), "already have a partner")

    anns.click("End partnership")
    anns.click("End it")
    wait(5s)
    expect bos.is_visible("Ask ann to pair up")
  })
}

test "after a request is declined, only the one who declined can ask" with test_tabs {
  play(() => {
    Team { id, ann, bo, .. } = jezero_team()
    ann.asks_to_pair(id, bo)
    tab = bo.open_tab("/campaigns/{id}/partner")
    tab.click("Decline ann")
    tab.click("Decline request")
    expect ann.open_tab("/campaigns/{id}/partner").is_visible("They declined")
    ann.send(Server.partnerships.withdraw(id, bo.id))
    expect ann.asks_to_pair(id, bo) fails e and e.message.contains("bo has declined")

    tab.click("Ask ann to pair up")
    expect standings(id, ann) == ["bo they_asked", "cy not_asked"]
    wait(1s)
    tab.click("Withdraw your request to ann")
    expect standings(id, ann) == ["bo not_asked", "cy not_asked"]
  })
}

test "of two planners who accept the same asker, the second is told why they can't" with test_tabs {
  play(() => {
    Team { id, ann, bo, cy } = jezero_team()
    for asked in [copy bo, copy cy] { ann.asks_to_pair(id, asked) }
    tab = cy.open_tab("/campaigns/{id}/partner")
    tab.set_network(:late_request(2s))
    tab.click("Accept ann")
    bo.agrees_to_pair(id, ann)
    wait(5s)
    expect tab.has_text(css("body"), "ann has found another partner.")
  })
}
