import test_tabs { css }
import server/scenarios { checkpoint, kill, set_peer, start, wait }
import ./campaigns
import ./helpers/lead { change_campaign }
import ./helpers/scenes { mail_to, subjects_for, wait_until }
import ./helpers/teams { Team, elysium_team, jezero_team, paired_team }
import ./main { play }
import ./partnerships
import ./rosters

with scenarios

test "a request is mailed, even across a restart, unless it's withdrawn first" {
  play(() => {
    (Team { id, ann, bo, cy }, since) = (jezero_team(), checkpoint())
    for asked in [copy bo, copy cy] { ann.asks_to_pair(id, asked) }
    ann.send(Server.partnerships.withdraw(id, cy.id))
    kill()
    start([])
    wait(10m)
    expect mail_to("bo", since) == (1, "Jezero: ann would like to share a seat with you.")
    expect mail_to("cy", since).0 == 0 and mail_to("ann", since).0 == 0
  })
}

test "a partner gets one mail for a run of swaps, and another when the partnership ends" {
  play(() => {
    Team { id, ann, .. } = paired_team()
    wait(10m)
    (since, bo_id) = (checkpoint(), ann.partner_id(id))
    for to_me in [false, true, false] { ann.send(Server.rosters.assign(id, bo_id, 2, to_me)) }
    wait(10m)
    expect mail_to("bo", since) == (1, "Jezero: you have a new roster with ann.")

    ann.send(Server.partnerships.end(id, bo_id))
    wait(10m)
    expect mail_to("bo", since) == (2, "Jezero: your partnership with ann has ended.")
    expect mail_to("ann", since).0 == 0
  })
}

test "both partners hear that the shifts have changed, even if no day changes hands" {
  play(() => {
    id = paired_team().id
    wait(10m)
    since = checkpoint()
    change_campaign(id, campaign => { campaign.timing.length.hours = 5 })
    wait(10m)
    expect mail_to("ann", since).0 == 1 and mail_to("bo", since).0 == 1
  })
}

test "a change gets a mail of its own if the relay has yet to confirm the last one" {
  (gap, count) = each((310s, 2), (4m, 1))
  play(() => {
    (Team { id, ann, .. }, since) = (elysium_team(), checkpoint())
    set_peer("smtp", :slow(40s))
    ann.takes_off(id, 2)
    wait(gap)
    since_second = checkpoint()
    ann.takes_off(id, 3)
    wait(10m)
    expect mail_to("bo", since) == (count, "Elysium: you have a new roster with ann.")
    expect mail_to("bo", since_second).0 == 1
  })
}

test "a request to be partners isn't mailed or counted once the campaign has finished"
    with test_tabs {
  play(() => {
    Team { id, ann, bo, cy } = elysium_team()
    bo.send(Server.partnerships.end(id, ann.id))
    wait_until(15, "23:17")
    since = checkpoint()
    ann.asks_to_pair(id, cy)
    tab = cy.open_tab("/campaigns/{id}")
    expect tab.texts(css(".subnav .badge")) == ["1 asked"]
    wait_until(15, "23:20")
    expect cy.send(Server.campaigns.one(id)).my_place?.requests_waiting == 0
    wait(10m)
    expect tab.texts(css(".subnav .badge")).is_empty() and mail_to("cy", since).0 == 0
  })
}

test "resuming a campaign brings a request back, but not a mail that was dropped" with test_tabs {
  (resumed_at, mails) = each(("23:30", 0), ("23:21", 1))
  play(() => {
    Team { id, ann, bo, cy } = elysium_team()
    bo.send(Server.partnerships.end(id, ann.id))
    wait_until(15, "23:17")
    since = checkpoint()
    ann.asks_to_pair(id, cy)
    wait_until(15, resumed_at)
    change_campaign(id, campaign => { campaign.timing.day_count = 7 })
    wait(10m)
    expect subjects_for("cy", since).map(((subject, _)) => copy subject)
      == List.filled<Text>(mails, "Elysium: ann would like to share a seat with you")
    expect cy.open_tab("/campaigns/{id}").texts(css(".subnav .badge")) == ["1 asked"]
    cy.agrees_to_pair(id, ann)
    expect cy.roster(id) == ". . . . . . cy"
  })
}
