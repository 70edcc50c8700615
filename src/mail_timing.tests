// When each kind of mail about a campaign reaches the relay, and whether it's still news by then.
import server/scenarios { checkpoint, set_peer, wait }
import ../share/day_lists
import ./campaigns
import ./helpers/member { Member, entered }
import ./helpers/samples { daily, shift_on }
import ./helpers/scenes { succeeds }
import ./helpers/teams { Team, elysium_team }
import ./main { play }
import ./partnerships
import ./stand_ins { AskedDay }

with scenarios

// Who is mailed, and how the sentence ends. Those that end with "on" go on to list their days.
table Kind      | reader: Str | ending: Str {
  partner_asked | "cy"        | "would like to share a seat with you"
  roster        | "bo"        | "you have a new roster with ann"
  ended         | "bo"        | "your partnership with ann has ended"
  asked         | "cy"        | "ann would like you to stand in on"
  accepted      | "bo"        | "cy will stand in on"
  declined      | "bo"        | "cy has declined to stand in on"
  lost          | "cy"        | "you're no longer standing in on"
  released      | "bo"        | "cy is no longer standing in on"
}

// Sets up Elysium so that this can happen on each of Ann's four days. Also returns Di.
fn ready_for(kind: Kind) -> (Team, Member) {
  team = elysium_team()
  (Team { id, ann, cy, .. }, days) = (copy team, [Size(1), 2, 3, 4])
  di = entered(id, "di", daily("09:00", "17:00"))
  if kind.ending.ends_with(" on") {
    for day in days { ann.takes_off(id, day) }
    if kind is not :asked { ann.asks(id, cy, days) }
    if kind is :lost | :released { cy.accepts(id, days) }
  }

  wait(10m)
  (team, di)
}

fn make_happen(team: Team, di: Member, kind: Kind, day: Size) {
  Team { id, ann, bo, cy } = team
  match kind {
    :partner_asked => {
      di.send(Server.partnerships.withdraw(id, cy.id))
      di.asks_to_pair(id, cy)
    }
    :roster => ann.takes_off(id, day)
    :ended => {
      if day > 1 { bo.pairs_with(id, ann) }
      ann.send(Server.partnerships.end(id, bo.id))
    }
    :asked => ann.asks(id, cy, [day])
    :accepted => cy.accepts(id, [day])
    :declined => cy.declines(id, [day])
    :lost | :released => ann.releases(id, cy, day)
  }
}

// `days` are counted from 1.
fn last_words(kind: Kind, days: [Size]) -> Text {
  if not kind.ending.ends_with(" on") { return "{kind.ending}." }
  "{kind.ending} {day_lists.in_a_sentence(days.map(day => day - 1))}."
}

// A simple model of the five-minute rule. Times are in steps of 40 seconds, so that no change is
// made just as a mail is due.
type Steps = Int where 0 <= it <= 10
data Expected { due_ms: Int, days: List<Size> }

test "news is mailed once, five minutes after the first change that no mail has had" (
  kind: Kind,
  gaps: (Steps, Steps, Steps),
  to_confirm: Steps,
) {
  set_time_limit(5m)
  play(() => {
    ((team, di), since) = (ready_for(kind), checkpoint())
    set_peer("smtp", :slow(40s * to_confirm))
    var expected = List<Expected>()
    for i, gap in [0, gaps.0, gaps.1, gaps.2] {
      wait(40s * gap)
      now_ms = scenarios.now()
      if (expected.last()?.due_ms else 0) < now_ms {
        expected.push(Expected { due_ms: now_ms + 300_000, days: [] })
      }

      make_happen(team, di, kind, i + 1)
      expected[expected.size - 1].days.push(i + 1)
    }

    wait(10m)
    sent = since.outgoing_calls("MAIL {kind.reader}@")
    expect sent.size == expected.size
    for i, mail in sent {
      expect (mail.at - expected[i].due_ms).abs() < 2000
      expect mail.body.lines()[0].ends_with(last_words(kind, expected[i].days))
    }
  })
}

test "news that builds up while the relay is down makes one mail" {
  kind = each(Kind.all)
  play(() => {
    (team, di) = ready_for(kind)
    set_peer("smtp", :down)
    for day in 1..=3 {
      make_happen(team, di, kind, day)
      wait(7m)
    }

    since = checkpoint()
    set_peer("smtp", :ok)
    wait(30m)
    sent = since.outgoing_calls("MAIL {kind.reader}@")
    expect sent.size == 1 and sent[0].body.lines()[0].ends_with(last_words(kind, [1, 2, 3]))
  })
}

// A mail can arrive twice, if the server stops before the relay has confirmed it.
test "news is still mailed if the server crashes as it falls due" {
  kind = each(Kind.roster, :asked)
  play(() => {
    ((team, di), since) = (ready_for(kind), checkpoint())
    make_happen(team, di, kind, 1)
    wait(299s)
    simulate(only: [:crash], () => wait(5s))
    wait(10m)
    sent = since.outgoing_calls("MAIL {kind.reader}@")
    expect Set.of(sent.map(mail => mail.header("message-id"))).size == 1
    expect sent.all(mail => mail.body.lines()[0].ends_with(last_words(kind, [1])))
  })
}

// ## Requests made just before a shift

// Waits until shortly before this day's shift, asks, and returns the first line of each mail that
// Cy is sent. If the relay is down, it comes back after the shift has begun.
fn mail_for_request(day: Size, minutes_before: Int, is_relay_down: Bool, ask: fn()) -> List<Text> {
  wait(Duration.from_ms(shift_on(day).starts.ms() - checkpoint().at) - 1m * minutes_before - 30s)
  since = checkpoint()
  if is_relay_down { set_peer("smtp", :down, optional: true) }
  ask()
  if is_relay_down {
    wait(15m)
    set_peer("smtp", :ok)
    wait(15m)
  }

  wait(301s)
  since.outgoing_calls("MAIL cy@").map(mail => Text(mail.body.lines()[0]))
}

type Day = Int where 1 <= it <= 6
type Minutes = Int where 0 <= it <= 9

test "a colleague is mailed and shown just the days that they can still accept" (
  days: (Day, Day),
  minutes_before: Minutes,
  is_relay_down: Bool,
) {
  play(() => {
    Team { id, ann, bo, cy } = elysium_team()
    asked = [Size(1), 2, 3, 4, 5, 6].filter(day => day == days.0 or day == days.1)
    for day in asked {
      planner = if day <= 4 { ann } else { bo }
      planner.takes_off(id, day)
    }

    lines = mail_for_request(asked[0], minutes_before, is_relay_down, () => ann.asks(id, cy, asked))
    counted = cy.send(Server.campaigns.one(id)).my_place?.days_asked
    accepted = asked.filter(day => {
      answer = AskedDay { asker_id: ann.id, day: day - 1, shift: shift_on(day) }
      succeeds(() => cy.send(Server.stand_ins.accept(id, [answer])), allowed: :invalid)
    })

    expect counted == accepted.size and lines.size == min(accepted.size, 1)
    expect lines.all(line => line.ends_with(last_words(:asked, accepted)))
  })
}

test "a planner is mailed and shown a request to be partners only if they can still accept it" (
  day: Day,
  minutes_before: Minutes,
  is_relay_down: Bool,
) {
  play(() => {
    Team { id, ann, bo, cy } = elysium_team()
    bo.send(Server.partnerships.end(id, ann.id))
    lines = mail_for_request(day, minutes_before, is_relay_down, () => ann.asks_to_pair(id, cy))
    counted = cy.send(Server.campaigns.one(id)).my_place?.requests_waiting
    count = if succeeds(() => cy.agrees_to_pair(id, ann), allowed: :invalid) { 1 } else { 0 }
    expect lines.size == count and counted == count
  })
}
