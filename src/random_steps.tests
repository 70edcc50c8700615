// Three planners do things in any order, and what they're shown is compared with a simple model.
import calls { Seen }
import server/scenarios { TestClient, wait }
import ./agenda
import ./coverage
import ./helpers/accounts { signed_in }
import ./helpers/lead { takers_in }
import ./helpers/member { Member }
import ./helpers/samples { Slot, between, jezero }
import ./helpers/teams { Team, jezero_team }
import ./main { play }
import ./matches { Offer }
import ./partnerships
import ./rosters
import ./shifts
import ./shifts_off

type Who = Int where 0 <= it < 3

type Action =
  | ask
  | accept
  | decline
  | withdraw
  | end
  | even_out
  | let_a_day_pass
  | set_hours(Slot, Slot)
  | assign(Slot, Bool)
  | take_off(Slot)
  | cancel_off(Slot)

data Step { who: Who, other: Who, action: Action }

data Person { member: Member, from: Slot, until: Slot, days_off: List<Int> = [] }

// The first shift fills slots 3 and 4, and each is one slot later than the last.
fn Person.can_work(self, day: Int) -> Bool {
  length = (@until - @from - 1).floor_mod(8) + 1
  [day + 3, day + 4].all(slot => (slot - @from).floor_mod(8) < length) and not @days_off.has(day)
}

fn take_step(id: Str, edit people: List<Person>, step: Step) {
  (me, other_id) = (copy people[step.who].member, copy people[step.other].member.id)
  listed = me.send(Server.matches.list(id)).map(it => it.offer)
  seen = Seen.of(listed.first_where(it => it.planner_id == other_id)
    else Offer { planner_id: other_id, days_together: 0 })
  match step.action {
    :ask => me.send(Server.partnerships.ask(id, seen))
    :accept => me.send(Server.partnerships.accept(id, seen))
    :decline => me.send(Server.partnerships.decline(id, other_id))
    :withdraw => me.send(Server.partnerships.withdraw(id, other_id))
    :end => me.send(Server.partnerships.end(id, other_id))
    :even_out => me.send(Server.rosters.even_out(id, other_id))
    :assign(day, to_me) => me.send(Server.rosters.assign(id, other_id, day, to_me))
    :take_off(day) => {
      me.send(Server.shifts_off.take_off(id, day, shifts.of(jezero().timing)[day]))
      people[step.who].days_off.push(day)
    }
    :cancel_off(day) => {
      me.send(Server.shifts_off.cancel(id, shifts.of(jezero().timing)[day]))
      people[step.who].days_off.retain(it => it != day)
    }
    :let_a_day_pass => wait(27h)
    :set_hours(from, until) => {
      me.saves_hours(id, between(from, until))
      people[step.who].from = from
      people[step.who].until = until
    }
  }
}

fn check_what_is_shown(id: Str, people: [Person], me: Person, begun: Int) {
  for found in me.member.send(Server.matches.list(id)) {
    other = people.first_where(it => it.member.id == found.offer.planner_id) else never
    covered = List.filled_by(8, day => day >= begun and (me.can_work(day) or other.can_work(day)))
    expect found.offer.days_together == covered.count(it => it)
  }

  roster = me.member.send(Server.rosters.mine(id)) else return
  partner = people.first_where(it => it.member.id == roster.partner_id) else never
  theirs = partner.member.send(Server.rosters.mine(id)) else panic("the partner has no roster")
  expect theirs.partner_id == me.member.id and partner.member.id != me.member.id
  for day in begun..8 {
    expect match (roster.days[day].taker, theirs.days[day].taker) {
      (:first, :second) => me.can_work(day)
      (:second, :first) => partner.can_work(day)
      (:nobody, :nobody) => not me.can_work(day) and not partner.can_work(day)
      else => false
    }
  }
}

const names: List<Text> = ["ann", "bo", "cy"]

// Three planners make at most one pair, so a day has at most one taker. This is "" if it has none.
fn taker_of(id: Str, people: [Person], day: Int) -> Text {
  at = people.find_where(it => it.member.send(Server.rosters.mine(id))?.days[day].taker == :first)
  at.map(i => names[i]) else ""
}

// `worked_by` has whoever was down for each shift as it began. The last of those is under way.
fn check_the_past(id: Str, people: [Person], lead: TestClient, worked_by: [Text]) {
  cover = copy lead.send(Server.coverage.by_specialty(id))[0]
  expect takers_in(cover)[..worked_by.size] == worked_by
  expect cover.covered[..worked_by.size] == worked_by.map(name => name != "")
  for i, person in people {
    begun = person.member.send(Server.agenda.mine()).filter(duty => duty.day < worked_by.size)
    expect begun.size == if worked_by.last() == names[i] { 1 } else { 0 }
  }
}

test "whatever the planners do, their rankings and rosters fit their hours" (steps: List<Step>)
    with scenarios {
  set_time_limit(5m)
  play(() => {
    Team { id, ann, bo, cy } = jezero_team()
    var people: List<Person> = [
      Person { member: ann, from: 3, until: 7 },
      Person { member: bo, from: 5, until: 2 },
      Person { member: cy, from: 2, until: 6 },
    ]

    // With requests already waiting, most runs get as far as a partnership.
    for (asker, asked) in [(ann, bo), (bo, cy), (cy, ann)] { asker.asks_to_pair(id, asked) }

    lead = signed_in("admin")
    var worked_by = List<Text>()
    for step in steps {
      if step.action is :let_a_day_pass {
        if worked_by.size == 8 { continue }
        worked_by.push(taker_of(id, people, worked_by.size))
      }

      // A step may be refused, but it mustn't crash, or get as far as breaking a rule.
      take_step(id, edit people, step) catch e { expect e.kind is :invalid | :forbidden }
      for person in people { check_what_is_shown(id, people, person, worked_by.size) }
      check_the_past(id, people, lead, worked_by)
    }
  })
}
