import calls { Seen }
import server/scenarios { Checkpoint, checkpoint, kill, start, wait }
import ./helpers/accounts { signed_in }
import ./helpers/member { Member, entered }
import ./helpers/samples { daily, elysium }
import ./helpers/scenes { mail_to, news_for, subjects_for, wait_until }
import ./helpers/teams {
  Change, Team, covered_team, elysium_team, gusev_team, make_change, take_14_march_off,
  team_with_day_3_off,
}
import ./main { play }
import ./partnerships
import ./people
import ./setup
import ./stand_ins

with scenarios

// Who has had mail, once the five minutes are over.
fn mailed(since: Checkpoint) -> Text {
  wait(10m)
  ["ann", "bo", "cy", "di", "eve"].filter(name => mail_to(name, since).0 > 0).join(" ")
}

test "each colleague gets one mail five minutes after they're asked, even across a restart" {
  play(() => {
    (Team { id, ann, bo, cy }, di, _) = gusev_team()
    wait(10m)
    since = checkpoint()
    ann.asks(id, cy, [4])
    bo.asks(id, di, [4, 5])
    kill()
    start([])
    wait(4m)
    ann.asks(id, cy, [5, 6])
    expect since.outgoing_calls("MAIL").is_empty()
    wait(90s)
    expect news_for("cy", since) == ["ann would like you to stand in on days 4–6."]
    expect news_for("di", since) == ["bo would like you to stand in on days 4–5."]
    expect mailed(since) == "cy di" and mail_to("cy", since).0 == 1
  })
}

test "a day that's withdrawn within five minutes isn't mailed, even if an older one is waiting" {
  has_older = each(false, true)
  play(() => {
    (Team { id, ann, bo, cy }, ..) = gusev_team()
    if has_older { ann.asks(id, cy, [5]) }
    wait(10m)
    since = checkpoint()
    ann.asks(id, cy, [4])
    wait(1m)
    bo.withdraws(id, cy, [4])
    expect mailed(since) == ""
  })
}

test "both partners get one mail about the days that were accepted and declined" {
  play(() => {
    (Team { id, ann, bo, cy }, di, _) = gusev_team()
    ann.asks(id, cy, [4, 5, 6])
    bo.asks(id, di, [4, 5])
    wait(10m)
    since = checkpoint()
    cy.accepts(id, [4, 6])
    cy.declines(id, [5])
    di.accepts(id, [5])
    expect mailed(since) == "ann bo" and news_for("bo", since) == news_for("ann", since)
    expect news_for("ann", since) == [
      "cy will stand in on days 4, 6.",
      "cy has declined to stand in on day 5.",
      "di will stand in on day 5.",
    ]
  })
}

test "a day that's released and accepted again within five minutes isn't said to be lost" {
  play(() => {
    (Team { id, ann, cy, .. }, ..) = covered_team()
    since = checkpoint()
    for day in [4, 6] { ann.releases(id, cy, day) }
    ann.asks(id, cy, [4])
    cy.accepts(id, [4])
    expect mailed(since) == "ann bo cy"
    expect news_for("cy", since) == ["you're no longer standing in on day 6."]
    expect news_for("ann", since) == ["cy will stand in on day 4."]
    expect news_for("bo", since)
      == ["cy is no longer standing in on day 6.", "cy will stand in on day 4."]
  })
}

// In Elysium, Cy stands in for Ann on day 3. Di and Eve can work no day, and have no partners.
fn team_with_cy_on_day_3() -> (Team, Member, Member) {
  Team { id, ann, bo, cy } = team_with_day_3_off()
  (di, eve) =
    (entered(id, "di", daily("09:00", "17:00")), entered(id, "eve", daily("09:00", "17:00")))
  ann.asks(id, cy, [3])
  cy.accepts(id, [3])
  wait(10m)
  (Team { id, ann, bo, cy }, di, eve)
}

test "a stand-in who's released isn't told so if he has taken that day for another pair" {
  is_asked_again = each(true, false)
  play(() => {
    (Team { id, ann, cy, .. }, di, eve) = team_with_cy_on_day_3()
    di.pairs_with(id, eve)
    wait(10m)
    since = checkpoint()
    ann.releases(id, cy, 3)
    if is_asked_again {
      wait(1m)
      di.asks(id, cy, [3])
      wait(1m)
      cy.accepts(id, [3])
      expect mailed(since) == "bo di eve"
      for name in ["di", "eve"] {
        expect news_for(name, since) == ["cy will stand in on day 3."]
      }
    } else {
      expect mailed(since) == "bo cy"
      expect news_for("cy", since) == ["you're no longer standing in on day 3."]
    }

    expect news_for("bo", since) == ["cy is no longer standing in on day 3."]
  })
}

test "a stand-in whose pair splits isn't told so if he has taken that day for a new pair" {
  play(() => {
    (Team { id, ann, bo, cy }, di, _) = team_with_cy_on_day_3()
    since = checkpoint()
    bo.send(Server.partnerships.end(id, ann.id))
    ann.pairs_with(id, di)
    ann.asks(id, cy, [3])
    cy.accepts(id, [3])
    expect mailed(since) == "ann di"
  })
}

test "a stand-in isn't told that he's off a shift that he's working, though its pair has split" {
  play(() => {
    (Team { id, ann, cy, .. }, di, eve) = team_with_cy_on_day_3()
    di.pairs_with(id, eve)
    wait_until(12, "21:18")
    since = checkpoint()
    ann.releases(id, cy, 3)
    di.asks(id, cy, [3])
    cy.accepts(id, [3])
    wait_until(12, "21:21")
    di.send(Server.partnerships.end(id, eve.id))
    expect cy.listed_days(id) == [3] and mailed(since) == "bo eve"
  })
}

table told_of(change: Change) -> Str {
  :cy_releases_day_4 or :cy_ends_earlier or :cy_joins_arm => "ann bo"
  :cy_leaves or :cy_is_disabled       => "ann bo"
  :bo_ends_later                      => "ann cy"
  :cy_is_removed or :day_6_is_dropped => "ann bo cy"
  :shifts_are_shorter                 => "ann bo cy di"
}

test "those whom a release affects are mailed, apart from whoever made the change" {
  change = each(Change.all)
  play(() => {
    (team, ..) = covered_team()
    since = checkpoint()
    make_change(team, change)
    expect mailed(since) == told_of(change)
  })
}

test "the pair and the stand-in are told when her own seat comes first" {
  play(() => {
    (Team { id, .. }, di, eve) = covered_team()
    di.pairs_with(id, eve)
    wait(10m)
    since = checkpoint()
    take_14_march_off(id, eve)
    expect mailed(since) == "ann bo di"
    expect news_for("ann", since) == ["di is no longer standing in on day 5."]
    expect since.outgoing_calls("MAIL di@").any(it => it.contains("no longer standing in on day 5"))
  })
}

test "when a partnership ends, its stand-ins are told of just the days that they lose" {
  play(() => {
    (Team { id, ann, bo, .. }, ..) = covered_team()
    wait_until(13, "14:00")
    since = checkpoint()
    bo.send(Server.partnerships.end(id, ann.id))
    expect mailed(since) == "ann cy di"
    expect news_for("cy", since) == ["you're no longer standing in on day 6."]
    expect news_for("di", since) == ["you're no longer standing in on day 5."]
    expect news_for("ann", since) == ["your partnership with bo has ended."]
  })
}

test "an accepted day and its mail are saved together, even if the server crashes" {
  play(() => {
    (Team { id, ann, cy, .. }, ..) = gusev_team()
    ann.asks(id, cy, [4, 6])
    wait(10m)
    (since, accepting) = (checkpoint(), Server.stand_ins.accept(id, cy.sees(id, [4, 6])))
    same_call = cy.client.with_header("idempotency-key", "accept")
    _ = simulate(only: [:crash], () => same_call.post_call(accepting))
    same_call.send(accepting)
    expect ann.roster(id) == "ann ann bo cy . cy" and mailed(since) == "ann bo"
    expect news_for("bo", since) == ["cy will stand in on days 4, 6."]
  })
}

test "a request's mail leaves out a day that has begun, and isn't sent if that was all" {
  (time, days, sentences) = each<(Text, List<Size>, List<Text>)>(
    ("21:17", [3, 4], ["ann would like you to stand in on day 4."]),
    ("21:17", [3], []),
    ("21:10", [3], ["ann would like you to stand in on day 3."]),
  )

  play(() => {
    Team { id, ann, cy, .. } = team_with_day_3_off()
    ann.takes_off(id, 4)
    wait_until(12, time)
    since = checkpoint()
    ann.asks(id, cy, days)
    wait(301s)
    expect news_for("cy", since) == sentences
    wait(10m)
    expect news_for("cy", since) == sentences
  })
}

// ## Beside the mail about partnerships

test "a new roster and a stand-in each get a mail, which links to the roster" {
  play(() => {
    (Team { id, ann, cy, .. }, since) = (elysium_team(), checkpoint())
    ann.takes_off(id, 3)
    ann.asks(id, cy, [3])
    cy.accepts(id, [3])
    expect mailed(since) == "ann bo"
    expect subjects_for("ann", since) == [("Elysium: cy will stand in on day 3", "partner")]
    expect subjects_for("bo", since).sorted() == [
      ("Elysium: cy will stand in on day 3", "partner"),
      ("Elysium: you have a new roster with ann", "partner"),
    ]
  })
}

test "a lost day and a request make one mail, which links to Standing in" {
  play(() => {
    Team { id, ann, cy, .. } = team_with_day_3_off()
    ann.takes_off(id, 2)
    ann.asks(id, cy, [3])
    cy.accepts(id, [3])
    wait(10m)
    since = checkpoint()
    ann.releases(id, cy, 3)
    ann.asks(id, cy, [2])
    wait(10m)
    expect subjects_for("cy", since) == [("Elysium: news about stand-ins", "standing-in")]
    expect since.outgoing_calls("MAIL cy@")[0].body.lines() == [
      "Elysium: you're no longer standing in on day 3.",
      "Elysium: ann would like you to stand in on day 2.",
      "",
      "https://app.example/campaigns/{id}/standing-in",
    ]
  })
}

test "deleting a campaign mails the pair and their stand-in once each" {
  play(() => {
    Team { id, ann, cy, .. } = team_with_day_3_off()
    ann.asks(id, cy, [3])
    cy.accepts(id, [3])
    wait(10m)
    since = checkpoint()
    signed_in("admin").send(Server.setup.delete(id, Seen.of(elysium())))
    wait(10m)
    expect ["ann", "bo", "cy"].map(name => subjects_for(name, since)) == [
      [("A deleted campaign: your partnership with bo has ended", "partner")],
      [("A deleted campaign: your partnership with ann has ended", "partner")],
      [("A deleted campaign: you're no longer standing in on day 3", "standing-in")],
    ]
  })
}

test "if a partner is disabled while mail waits, only the other is told, and only of that" {
  play(() => {
    (Team { id, ann, bo, cy }, since) = (elysium_team(), checkpoint())
    ann.takes_off(id, 3)
    ann.asks(id, cy, [3])
    wait(1m)
    signed_in("admin").send(Server.people.set_disabled(bo.id, true))
    expect mailed(since) == "ann"
    expect subjects_for("ann", since)
      == [("Elysium: your partnership with bo has ended", "partner")]
  })
}
