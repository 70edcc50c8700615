import tasks
import test_tabs { css }
import server/scenarios { TestClient, wait }
import ./entries { save_entry }
import ./helpers/accounts { joined, signed_in }
import ./helpers/samples { daily }
import ./main { play }
import ./matches { Team, mobility_team }

with scenarios

// What `planner` is shown of a partnership with the planner who has this name.
pub fn offer(id: Str, planner: TestClient, name: Str) -> Seen<Offer> {
  ranked = planner.send(Server.matches.list(id))
  Seen.of(ranked.first_where(it => it.name == name)?.offer else panic("not a possible partner"))
}

pub fn send_ask(id: Str, asker: TestClient, name: Str) {
  asker.send(Server.partnerships.ask(id, offer(id, asker, name)))
}

pub fn send_accept(id: Str, asked: TestClient, name: Str) {
  asked.send(Server.partnerships.accept(id, offer(id, asked, name)))
}

// The Mobility team, once Ann and Bo are partners.
pub fn paired_team() -> Team {
  team = mobility_team()
  send_ask(team.id, team.ann, "bo")
  send_accept(team.id, team.bo, "ann")
  team
}

fn standings(id: Str, planner: TestClient) -> List<Text> {
  planner.send(Server.matches.list(id)).map(it => "{it.name} {it.standing.name}").sorted()
}

test "only the planner who was asked can accept, and only while the request stands" {
  play(() => {
    Team { id, ann, bo, cy } = mobility_team()
    send_ask(id, ann, "bo")
    expect send_accept(id, ann, "bo") fails e and e.message.contains("isn't open")
    expect send_accept(id, cy, "ann") fails e and e.message.contains("isn't open")
    for outsider in [joined("mal"), signed_in("admin")] {
      expect outsider.send(Server.partnerships.accept(id, offer(id, bo, "ann"))) fails e
        and e.kind is :forbidden
    }

    ann.send(Server.partnerships.withdraw(id, offer(id, ann, "bo").value.planner_id))
    expect send_accept(id, bo, "ann") fails e and e.message.contains("withdrawn")
  })
}

test "nobody can ask themselves, another specialty, or someone who has left" {
  play(() => {
    Team { id, ann, bo, cy } = mobility_team()
    asking_bo = Server.partnerships.ask(id, offer(id, ann, "bo"))
    ann.send(asking_bo)
    expect bo.send(asking_bo) fails e and e.message == "You can't be your own partner."
    save_entry(bo, id, daily("15:00", "06:00"), "Arm")
    expect ann.send(asking_bo) fails e and e.message == "bo has a different specialty from yours."
    save_entry(bo, id, daily("15:00", "06:00"))
    expect standings(id, ann) == ["bo not_asked", "cy not_asked"]
    bo.send(Server.entries.leave(id))
    expect cy.send(asking_bo) fails e and e.kind is :not_found
  })
}

test "a request isn't accepted if the days have changed, or the campaign has finished" {
  play(() => {
    Team { id, ann, bo, .. } = mobility_team()
    send_ask(id, ann, "bo")
    accepting = Server.partnerships.accept(id, offer(id, bo, "ann"))
    save_entry(ann, id, daily("09:00", "10:00"))
    expect bo.send(accepting) fails e and e.message.contains("Take another look")
    wait(9 * 24h)
    expect send_accept(id, bo, "ann") fails e and e.message.contains("has finished")
  })
}

test "partners are out of the rankings and keep their specialty, until one of them leaves" {
  play(() => {
    Team { id, ann, bo, cy } = paired_team()
    expect standings(id, cy).is_empty() and standings(id, ann).is_empty()
    expect save_entry(bo, id, daily("15:00", "06:00"), "Arm") fails e
      and e.message.contains("End your partnership")
    bo.send(Server.entries.leave(id))
    expect standings(id, cy) == ["ann not_asked"]
  })
}

test "a request from before a partnership doesn't come back when that ends" {
  play(() => {
    Team { id, ann, bo, cy } = mobility_team()
    bo_id = offer(id, ann, "bo").value.planner_id
    for (asker, name) in [(ann, "cy"), (bo, "cy"), (ann, "bo")] { send_ask(id, asker, name) }
    send_accept(id, bo, "ann")
    ann.send(Server.partnerships.end(id, bo_id))
    expect standings(id, cy) == ["ann not_asked", "bo not_asked"]
  })
}

type Detour = change_specialty | leave | pair_up

test "a request stays declined, whatever either planner does in between" {
  (name, detour) = (each("ann", "bo"), each(Detour.all))
  play(() => {
    Team { id, ann, bo, cy } = mobility_team()
    send_ask(id, ann, "bo")
    bo.send(Server.partnerships.decline(id, offer(id, bo, "ann").value.planner_id))

    (planner, hours) = (if name == "ann" { copy ann } else { copy bo }, daily("09:00", "21:00"))
    match detour {
      :change_specialty => save_entry(planner, id, hours, "Arm")
      :leave => planner.send(Server.entries.leave(id))
      :pair_up => {
        send_ask(id, planner, "cy")
        send_accept(id, cy, name)
        cy.send(Server.entries.leave(id))
      }
    }

    save_entry(planner, id, hours)
    expect send_ask(id, ann, "bo") fails e and e.message.contains("bo has declined")
  })
}

test "three planners who ask in a ring all accept at once, and one pair forms" {
  play(() => {
    Team { id, ann, bo, cy } = mobility_team()
    (planners, names) = ([ann, bo, cy], ["ann", "bo", "cy"])
    for i in 0..3 { send_ask(id, planners[i], names[(i + 1) % 3]) }
    offers = List.filled_by(3, i => offer(id, planners[i], names[(i + 2) % 3]))
    simulate(only: [], () => {
      replies =
        tasks.map_index(3, i => planners[i].post_call(Server.partnerships.accept(id, offers[i])))
      expect replies.map(reply => Int(reply.status())).sorted() == [200, 400, 400]
    })
  })
}

test "two planners who ask each other at once are partners" {
  play(() => {
    Team { id, ann, bo, cy } = mobility_team()
    asks = [(copy ann, offer(id, ann, "bo")), (copy bo, offer(id, bo, "ann"))]
    simulate(only: [], () => {
      _ = tasks.map_index(2, i => asks[i].0.send(Server.partnerships.ask(id, asks[i].1)))
      expect standings(id, cy).is_empty()
    })
  })
}

// ## Through the page

test "one planner asks, the other accepts, and either can end it" with test_tabs {
  play(() => {
    Team { id, ann, bo, .. } = mobility_team()
    (anns, bos) = (ann.open_tab("/campaigns/{id}/partner"), bo.open_tab("/campaigns/{id}/partner"))
    anns.click("Ask bo to pair up")
    wait(5s)
    expect anns.is_visible("Waiting") and bos.is_visible("1 asked")

    bos.set_network(each(:ok, :lost_reply(1)))
    bos.click("Accept ann")
    wait(45s)
    expect anns.is_visible("You share a seat with bo") and bos.is_visible("Our roster")
    expect not bos.has_text(css("body"), "already have a partner")

    anns.click("End partnership")
    anns.click("End it")
    wait(5s)
    expect bos.is_visible("Ask ann to pair up")
  })
}

test "after a request is declined, only the one who declined can ask" with test_tabs {
  play(() => {
    Team { id, ann, bo, .. } = mobility_team()
    send_ask(id, ann, "bo")
    tab = bo.open_tab("/campaigns/{id}/partner")
    tab.click("Decline ann")
    tab.click("Decline request")
    expect ann.open_tab("/campaigns/{id}/partner").is_visible("They declined")
    ann.send(Server.partnerships.withdraw(id, offer(id, ann, "bo").value.planner_id))
    expect send_ask(id, ann, "bo") fails e and e.message.contains("bo has declined")

    tab.click("Ask ann to pair up")
    expect standings(id, ann) == ["bo they_asked", "cy not_asked"]
    wait(1s)
    tab.click("Withdraw your request to ann")
    expect standings(id, ann) == ["bo not_asked", "cy not_asked"]
  })
}

test "of two planners who accept the same asker, the second is told why they can't" with test_tabs {
  play(() => {
    Team { id, ann, bo, cy } = mobility_team()
    for name in ["bo", "cy"] { send_ask(id, ann, name) }
    tab = cy.open_tab("/campaigns/{id}/partner")
    tab.set_network(:late_request(2s))
    tab.click("Accept ann")
    send_accept(id, bo, "ann")
    wait(5s)
    expect tab.has_text(css("body"), "ann has found another partner.")
  })
}
