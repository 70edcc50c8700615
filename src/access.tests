import calls { Edit }
import server/access_test { Customer }
import server/scenarios { TestClient, anonymous, move_clock, wait }
import server/two_worlds
import ../share/campaign { Campaign }
import ../share/hours { Hours, TimeOff }
import ./agenda
import ./campaigns
import ./coverage
import ./entries { Entry }
import ./helpers/accounts { signed_in }
import ./helpers/member { Member, invited }
import ./helpers/samples { daily, date, gusev, jezero }
import ./helpers/teams { Team, gusev_team, jezero_team, paired_team }
import ./main { play }
import ./matches
import ./partnerships
import ./people
import ./reset
import ./rosters
import ./setup
import ./shifts
import ./shifts_off
import ./stand_ins { AskedDay }

// This fails if a user can see or change what's another's, or use what's only for staff. It finds
// each export by itself. What the app is meant to share is listed here.
test "each route keeps users apart" with scenarios {
  set_time_limit(5m)
  access_test.run(play, set_up_users, [
    :shared("/_calls/account/join"),
    :shared("/_calls/reset/*"),
    :shared("/_calls/campaigns/list"),
    :shared("/_calls/campaigns/one"),
    :shared("/_calls/zones/search"),

    // Anyone may try their hours against a campaign, and join it, which shows them its planners.
    :shared_input("POST /_calls/entries/preview", "id"),
    :shared_input("POST /_calls/entries/leave", "id"),
    :shared_input("POST /_calls/entries/save", "id"),
    :shared_input("POST /_calls/entries/save", "specialty"),
    :grants_access("POST /_calls/entries/save"),
  ])
}

// The test above lets a `:shared` route send anything. This one plays a scene twice, changing only
// a secret, and fails if any route then sends an outsider something different.
test "only staff can tell what a member's email address is" with scenarios {
  set_time_limit(5m)
  two_worlds.run(play, worlds => {
    (admin, bo) = (signed_in("admin"), invited("bo"))
    _ = worlds.secretly_either(
      owner: admin,
      outsiders: [bo.client, anonymous()],
      () => admin.post_call(Server.people.invite("Ann", "ann@example.com", :planner)),
      () => admin.post_call(Server.people.invite("Ann", "amy@example.com", :planner)),
    )
  })
}

// Ann's two sets of hours differ in every way, but both contain just days 1, 2 and 3.
test "nobody learns more of a planner's hours than which days they could work" with scenarios {
  set_time_limit(5m)
  (has_partner, is_split) = each((false, false), (true, false), (true, true))
  holiday = TimeOff { id: 1, first: date("2027-03-08"), last: date("2027-03-20") }
  in_madrid = Hours { ..daily("09:30", "23:00"), zone: "Europe/Madrid", time_off: [holiday] }
  two_worlds.run(play, worlds => {
    Team { id, ann, bo, cy } = if has_partner { paired_team() } else { jezero_team() }
    lead = signed_in("admin")
    was = ann.send(Server.entries.mine(id))
    savings = [daily("08:00", "21:00"), copy in_madrid].map(
      hours => Server.entries.save(id, Edit.of(was, some(Entry { specialty: "Mobility", hours })))
    )
    _ = worlds.secretly_either(
      owner: ann.client,
      outsiders: [bo.client, cy.client, lead, anonymous()],
      () => ann.post_call(savings[0]),
      () => ann.post_call(savings[1]),
    )

    // With her own id as the partner's, the split is refused, and any pair is left for the reads.
    second_id = if is_split { bo.id } else { ann.id }
    for outsider in [bo.client, cy.client, lead] {
      probe(outsider, id, ann.id, second_id, [daily("08:00", "21:00"), copy in_madrid])
    }
  })
}

// Either way, Ann can work just days 1 and 3.
test "nobody can tell a shift off from other time off" with scenarios {
  set_time_limit(5m)
  day_2 = TimeOff { id: 1, first: date("2027-03-03"), last: date("2027-03-03") }
  two_worlds.run(play, worlds => {
    Team { id, ann, bo, cy } = paired_team()
    lead = signed_in("admin")
    was = ann.send(Server.entries.mine(id))
    hours = Hours { ..daily("09:00", "21:00"), time_off: [day_2] }
    saving = Server.entries.save(id, Edit.of(was, some(Entry { specialty: "Mobility", hours })))
    _ = worlds.secretly_either(
      owner: ann.client,
      outsiders: [bo.client, cy.client, lead],
      () => ann.post_call(Server.shifts_off.take_off(id, 1, shifts.of(jezero().timing)[1])),
      () => ann.post_call(saving),
    )

    for outsider in [bo.client, cy.client, lead] {
      _ = outsider.post_call(Server.rosters.assign(id, ann.id, 1, false))
      probe(outsider, id, ann.id, ann.id, [daily("09:00", "21:00")])
    }
  })
}

test "only the two planners can tell that one has asked the other" with scenarios {
  set_time_limit(5m)
  two_worlds.run(play, worlds => {
    Team { id, ann, bo, cy } = jezero_team()
    lead = signed_in("admin")
    asking = Server.partnerships.ask(id, ann.offer(id, bo))
    _ = worlds.secretly(
      owner: ann.client,
      outsiders: [cy.client, lead],
      () => ann.post_call(asking),
    )

    for outsider in [cy.client, lead] {
      probe(outsider, id, ann.id, bo.id, [daily("09:00", "21:00")])
    }

    read_until_mail_has_gone([cy.client, lead], id)
  })
}

test "only the pair and the colleague can tell that they've been asked to stand in" with scenarios {
  set_time_limit(5m)
  two_worlds.run(play, worlds => {
    (Team { id, ann, bo, cy }, di, eve) = gusev_team()
    di.pairs_with(id, eve)
    lead = signed_in("admin")
    asking = Server.stand_ins.ask(id, bo.id, cy.id, [3])
    _ = worlds.secretly(
      owner: ann.client,
      outsiders: [di.client, lead],
      () => ann.post_call(asking),
    )

    for outsider in [di.client, lead] { probe_stand_ins(outsider, id, ann.id, bo.id, cy.id) }
    read_until_mail_has_gone([di.client, lead], id)
  })
}

// Bo's two sets of hours differ in whether day 4 is open. Cy is only asked for day 6.
test "a colleague who is asked learns nothing of the rest of the roster" with scenarios {
  set_time_limit(5m)
  two_worlds.run(play, worlds => {
    (Team { id, ann, bo, cy }, ..) = gusev_team()
    ann.asks(id, cy, [6])
    was = bo.send(Server.entries.mine(id))
    savings = [daily("12:00", "21:00"), daily("12:00", "22:00")].map(
      hours => Server.entries.save(id, Edit.of(was, some(Entry { specialty: "Mobility", hours })))
    )
    _ = worlds.secretly_either(
      owner: bo.client,
      outsiders: [cy.client],
      () => bo.post_call(savings[0]),
      () => bo.post_call(savings[1]),
    )

    probe_stand_ins(cy.client, id, ann.id, bo.id, cy.id)
  })
}

// End a scene with this if only one of its worlds has mail waiting. A waiting queue draws simulated
// random numbers, so the id of a campaign that a lead then adds could differ between the worlds.
// Reads make no ids, so the campaign's are compared while the mail waits too.
fn read_until_mail_has_gone(outsiders: [TestClient], id: Str) {
  for outsider in outsiders {
    _ = outsider.post_call(Server.agenda.mine())
    _ = outsider.post_call(Server.agenda.calendar_file(id))
    _ = outsider.post_call(Server.campaigns.list())
    _ = outsider.post_call(Server.campaigns.one(id))
    _ = outsider.post_call(Server.coverage.by_specialty(id))
    _ = outsider.post_call(Server.entries.mine(id))
    _ = outsider.post_call(Server.entries.my_fit(id))
    _ = outsider.post_call(Server.matches.list(id))
    _ = outsider.post_call(Server.rosters.mine(id))
    _ = outsider.post_call(Server.shifts_off.mine(id))
    _ = outsider.post_call(Server.stand_ins.offered(id))
    _ = outsider.post_call(Server.stand_ins.waiting(id))
  }

  wait(10m)
}

// Each call about Cy and day 4.
fn probe_stand_ins(outsider: TestClient, id: Str, ann_id: Str, bo_id: Str, cy_id: Str) {
  asked = AskedDay { asker_id: ann_id, day: 3, shift: shifts.of(gusev().timing)[3] }
  _ = outsider.post_call(Server.stand_ins.accept(id, [asked]))
  _ = outsider.post_call(Server.stand_ins.decline(id, [asked]))
  _ = outsider.post_call(Server.stand_ins.release(id, cy_id, 3))
  _ = outsider.post_call(Server.stand_ins.ask(id, bo_id, cy_id, [3]))
  _ = outsider.post_call(Server.stand_ins.withdraw(id, bo_id, cy_id, [3]))
  _ = outsider.post_call(Server.shifts_off.take_off(id, 3, asked.shift))
  _ = outsider.post_call(Server.shifts_off.cancel(id, asked.shift))
}

// Day 3 is the one that both Ann and Bo can work.
test "a planner can't tell who worked a day of a partnership that they weren't in" with scenarios {
  set_time_limit(5m)
  two_worlds.run(play, worlds => {
    Team { id, ann, bo, cy } = paired_team()
    _ = worlds.secretly_either(
      owner: ann.client,
      outsiders: [cy.client],
      () => ann.post_call(Server.rosters.assign(id, bo.id, 2, true)),
      () => ann.post_call(Server.rosters.assign(id, bo.id, 2, false)),
    )

    move_clock(79h)
    ann.send(Server.partnerships.end(id, bo.id))
    probe(cy.client, id, ann.id, bo.id, [daily("09:00", "21:00")])
  })
}

// The calls that two_worlds can't make up by itself. It compares their replies too.
fn probe(outsider: TestClient, id: Str, ann_id: Str, bo_id: Str, guesses: [Hours]) {
  for guess in guesses { _ = outsider.post_call(Server.entries.preview(id, guess)) }
  _ = outsider.post_call(Server.coverage.split_pair(id, ann_id, bo_id))
  _ = outsider.post_call(Server.partnerships.decline(id, ann_id))
  _ = outsider.post_call(Server.shifts_off.take_off(id, 1, shifts.of(jezero().timing)[1]))
  _ = outsider.post_call(Server.shifts_off.cancel(id, shifts.of(jezero().timing)[1]))
  _ = outsider.post_call(Server.reset.set_password("a-wrong-code", "a-password"))
}

// List what a lower role may use after `except`, so that a route that's added later is refused too.
const only_for_admins = """
  /_calls/people/* except /_calls/people/list /_calls/people/invite /_calls/people/withdraw
  /_calls/people/set_disabled
  """

// This is called for each of two users, on one server. If the test can't make an export work, it
// prints a line to add here, and a release waits for that.
fn set_up_users(name: Str) -> Customer {
  (user, signed_out, admin) = (invited(name), invited("old-{name}"), signed_in("admin"))
  expect signed_out.client.post("/_calls/sign_out", "").status() == 204
  (clerk, leaver) = (invited("clerk-{name}", :lead), invited("left-{name}", :lead))
  (friend, colleague) = (invited("friend-{name}"), invited("colleague-{name}"))
  use_every_feature(name, user, friend, colleague, admin)
  Customer {
    people: [user.client, friend.client, colleague.client],
    staff: [copy admin, copy clerk.client],  // They may see every user's data.
    staff_only: ["/_calls/people/*", "/_calls/setup/*", "/_calls/coverage/*"],
    refused: [(signed_out.client, "/_calls/account/my_name"), (clerk.client, only_for_admins)],
    leavers: [(leaver.client, admin.new_call(Server.people.set_disabled(leaver.id, true)))],
  }
}

// This leaves `user` with a partner in one campaign, and a request to answer in another.
fn use_every_feature(
  name: Str,
  user: Member,
  friend: Member,
  colleague: Member,
  admin: TestClient,
) {
  hours = daily("09:00", "21:00")
  _ = admin.send(Server.setup.preview(jezero().timing))
  for is_accepted in [true, false] {
    id = admin.send(Server.setup.add(Campaign { ..jezero(), specialties: [name] }))
    _ = user.send(Server.entries.preview(id, hours))
    user.saves_hours(id, hours, name)
    friend.saves_hours(id, daily("12:00", "06:00"), name)
    friend.asks_to_pair(id, user)
    if is_accepted {
      user.agrees_to_pair(id, friend)
      user.send(Server.rosters.assign(id, user.partner_id(id), 2, true))
      user.send(Server.rosters.even_out(id, user.partner_id(id)))
      colleague.saves_hours(id, daily("00:00", "00:00"), name)
      use_stand_ins(id, user, colleague)
      use_shifts_off(id, user)
    }
  }
}

// This leaves the colleague standing in on day 7, and asked for day 8.
fn use_stand_ins(id: Str, user: Member, colleague: Member) {
  colleague_id = user.send(Server.stand_ins.offered(id))[0].planner.id
  asking = Server.stand_ins.ask(id, user.partner_id(id), colleague_id, [6, 7])
  user.send(asking)
  asked = colleague.send(Server.stand_ins.waiting(id)).map(it => it.asked)
  colleague.send(Server.stand_ins.decline(id, asked[1..]))
  colleague.send(Server.stand_ins.accept(id, asked[..1]))
  user.send(Server.stand_ins.release(id, colleague_id, 6))
  user.send(asking)
  colleague.send(Server.stand_ins.accept(id, asked[..1]))
}

// This leaves day 1 taken off.
fn use_shifts_off(id: Str, user: Member) {
  all = shifts.of(jezero().timing)
  for day in 0..2 { user.send(Server.shifts_off.take_off(id, day, all[day])) }
  user.send(Server.shifts_off.cancel(id, all[1]))
}
