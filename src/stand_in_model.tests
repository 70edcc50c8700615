// Five planners do things in any order, and what they're shown about stand-ins is compared with a
// simple model. It takes the pairs' own days from the server, since random_steps.tests checks
// those.
import calls { Edit }
import server/scenarios { TestClient, wait }
import ./agenda
import ./coverage
import ./helpers/accounts { signed_in }
import ./helpers/lead { add_jezero, takers_in }
import ./helpers/member { Member, entered }
import ./helpers/samples { Slot, between, jezero }
import ./helpers/scenes { succeeds }
import ./main { play }
import ./partnerships
import ./rosters
import ./setup
import ./shifts
import ./shifts_off
import ./stand_ins { AskedDay }

type Who = Int where 0 <= it < 5

// Ways to write Jezero's first start, which are all the same instant.
table Spelling | zone: Str          | date: Str    | time: Str {
  utc          | "UTC"              | "2027-03-02" | "09:00"
  london       | "Europe/London"    | "2027-03-02" | "09:00"
  kathmandu    | "Asia/Kathmandu"   | "2027-03-02" | "14:45"
  honolulu     | "Pacific/Honolulu" | "2027-03-01" | "23:00"
}

// `ask_for_all` and `accept_all` are there so that most runs get as far as having stand-ins.
type Action =
  | ask(Slot, Slot)
  | ask_for_all
  | withdraw(Slot)
  | accept(Slot, Slot)
  | accept_all
  | decline(Slot)
  | release(Slot)
  | pair_or_split
  | even_out
  | assign(Slot, Bool)
  | set_hours(Slot, Slot)
  | take_off(Slot)
  | cancel_off(Slot)
  | respell_start(Spelling)
  | let_a_day_pass

data Step { who: Who, other: Who, action: Action }

// A colleague on a day of the asker's pair.
data Favor { colleague: Who, day: Slot, asker: Who }

data Model {
  hours: List<(Slot, Slot)>,
  partners: List<Who?>,
  days_off: List<(Who, Slot)> = [],
  own_days: List<List<Bool>> = [],
  waiting: List<Favor> = [],
  accepted: List<Favor> = [],
  begun: Size = 0,
  spelling: Spelling = :utc,

  // Everyone who had a seat as each shift began.
  worked: List<List<Who>> = [],
}

const names: List<Text> = ["ann", "bo", "cy", "di", "eve"]
const everyone: List<Who> = [0, 1, 2, 3, 4]
const all_days: List<Slot> = [0, 1, 2, 3, 4, 5, 6, 7]

// The first shift fills slots 3 and 4, and each is one slot later than the last.
fn Model.can_work(self, who: Who, day: Slot) -> Bool {
  (from, until) = @hours[who]
  [day + 3, day + 4].all(slot => (slot - from).floor_mod(8) < (until - from - 1).floor_mod(8) + 1)
    and not @days_off.has((who, day))
}

fn Model.is_for(self, favor: Favor, who: Who) -> Bool {
  favor.asker == who or @partners[favor.asker] == who
}

fn Model.is_same(self, one: Favor, other: Favor) -> Bool {
  one.colleague == other.colleague and one.day == other.day and @is_for(one, other.asker)
}

fn Model.suits(self, favor: Favor) -> Bool {
  Favor { colleague, day, asker } = favor
  partner = @partners[asker] else return false
  day >= @begun
    and not @can_work(asker, day)
    and not @can_work(partner, day)
    and @can_work(colleague, day)
    and not @own_days[colleague][day]
}

fn Model.qualifies(self, favor: Favor) -> Bool {
  @suits(favor) and not @accepted.any(it => {
    it.day == favor.day and (it.colleague == favor.colleague or @is_for(it, favor.asker))
  })
}

fn Model.seated(self, day: Slot) -> List<Who> {
  everyone.filter(who => @own_days[who][day])
    + @accepted.filter(it => it.day == day).map(it => it.colleague)
}

fn Model.ask(edit self, id: Str, planners: [Member], who: Who, colleague: Who, days: List<Size>) {
  partner = @partners[who] else return
  favors = days.map(day => Favor { colleague, day, asker: who })
  call = Server.stand_ins.ask(id, planners[partner].id, planners[colleague].id, days)
  is_done = succeeds(() => planners[who].send(call))
  expect is_done == favors.all(it => @qualifies(it))
  for favor in favors {
    if is_done and not @waiting.any(it => @is_same(it, favor)) { @waiting.push(favor) }
  }
}

fn asked_day(planners: [Member], favor: Favor) -> AskedDay {
  shift = shifts.of(jezero().timing)[favor.day]
  AskedDay { asker_id: planners[favor.asker].id, day: favor.day, shift }
}

fn Model.accept(edit self, id: Str, planners: [Member], who: Who, favors: [Favor]) {
  call = Server.stand_ins.accept(id, favors.map(it => asked_day(planners, it)))
  is_done = succeeds(() => planners[who].send(call))
  expect is_done
    == (favors.all(it => @waiting.has(it)) and Set.of(favors.map(it => it.day)).size == favors.size)
  if is_done { @accepted.extend(favors) }
}

fn Model.take_off(edit self, id: Str, me: Member, who: Who, day: Slot) {
  var takers = me.takers(id)
  call = Server.shifts_off.take_off(id, day, shifts.of(jezero().timing)[day])
  is_done = succeeds(() => me.send(call))
  expect is_done == (@own_days[who][day] and day >= @begun)
  if not is_done { return }

  @days_off.push((who, day))
  partner = @partners[who] else never
  takers[day] = if @can_work(partner, day) { copy names[partner] } else { "." }
  expect me.takers(id) == takers
}

// The lead does this, and nobody's days change.
fn Model.respell_start(edit self, id: Str, planners: [Member], spelling: Spelling) {
  (was, lead) = (planners.map(it => it.roster(id)), signed_in("admin"))
  saved = lead.send(Server.setup.to_edit(id))
  var typed = copy saved
  typed.timing.zone = spelling.zone
  typed.timing.first_date = samples.date(spelling.date)
  typed.timing.first_start = samples.at(spelling.time)
  is_done = succeeds(() => _ = lead.send(Server.setup.update(id, Edit.of(saved, typed))))
  expect is_done == (spelling == @spelling or @worked.all(seated => seated.is_empty()))
  expect planners.map(it => it.roster(id)) == was
  if is_done { @spelling = spelling }
}

fn Model.take_step(edit self, id: Str, planners: [Member], step: Step) {
  Step { who, other, action } = step
  (me, partner) = (planners[who], @partners[who])
  partner_id = planners[partner else who].id
  match action {
    :ask(one, two) => @ask(id, planners, who, other, [one, two])
    :ask_for_all => for colleague in everyone {
      days = all_days.filter(day => @qualifies(Favor { colleague, day, asker: who }))
      if not days.is_empty() {
        @ask(id, planners, who, colleague, days.map(day => Size(day)))
      }
    }
    :withdraw(day) => {
      withdrawing = Server.stand_ins.withdraw(id, partner_id, planners[other].id, [day])
      _ = succeeds(() => me.send(withdrawing))
      @waiting =
        @waiting.filter(it => not @is_same(it, Favor { colleague: other, day, asker: who }))
    }
    :accept(one, two) =>
      @accept(id, planners, who, [one, two].map(day => Favor { colleague: who, day, asker: other }))
    :accept_all => @accept(id, planners, who, @waiting.filter(it => it.colleague == who))
    :decline(day) => {
      favor = Favor { colleague: who, day, asker: other }
      me.send(Server.stand_ins.decline(id, [asked_day(planners, favor)]))
      @waiting.retain(it => it != favor)
    }
    :release(day) => {
      at = @accepted.find_where(it => {
        it.colleague == other and it.day == day and (who == other or @is_for(it, who))
      })

      is_done = succeeds(() => me.send(Server.stand_ins.release(id, planners[other].id, day)))
      expect is_done == (at is not none and day >= @begun)
      if is_done { _ = @accepted.remove(at else never) }
    }
    :pair_or_split => if partner is some(it) {
      me.send(Server.partnerships.end(id, partner_id))
      @accepted = @accepted.filter(favor => not @is_for(favor, who))
      (@partners[who], @partners[it]) = (none, none)
    } else if other != who and @partners[other] is none {
      planners[who].pairs_with(id, planners[other])
      (@partners[who], @partners[other]) = (other, who)
    }
    :even_out => _ = succeeds(() => me.send(Server.rosters.even_out(id, partner_id)))
    :assign(day, to_me) =>
      _ = succeeds(() => me.send(Server.rosters.assign(id, partner_id, day, to_me)))
    :set_hours(from, until) => {
      me.saves_hours(id, between(from, until))
      @hours[who] = (from, until)
    }
    :take_off(day) => @take_off(id, me, who, day)
    :cancel_off(day) => {
      is_done =
        succeeds(() => me.send(Server.shifts_off.cancel(id, shifts.of(jezero().timing)[day])))
      expect is_done == (@days_off.has((who, day)) and day >= @begun)
      if is_done { @days_off.retain(it => it != (who, day)) }
    }
    :respell_start(spelling) => @respell_start(id, planners, spelling)

    // The campaign would finish with its last shift.
    :let_a_day_pass => if @begun < 7 {
      @worked.push(@seated(@begun))
      @begun += 1
      wait(27h)
    }
  }

  @catch_up(id, planners)
}

fn Model.catch_up(edit self, id: Str, planners: [Member]) {
  @own_days = planners.map(it => {
    roster = it.send(Server.rosters.mine(id))
    all_days.map(day => roster?.days[day].taker == :first)
  })

  // A stand-in's own roster only has that day for them if their partner can't take it.
  for favor in @accepted {
    if favor.day < @begun or not @own_days[favor.colleague][favor.day] { continue }
    partner = @partners[favor.colleague] else never
    expect not @can_work(partner, favor.day)
      or @accepted.any(it => it.colleague == partner and it.day == favor.day)
  }

  @accepted = @accepted.filter(it => it.day < @begun or @suits(it))
  @waiting = @waiting.filter(it => @qualifies(it))
}

fn Model.check_what_is_shown(self, id: Str, planners: [Member], who: Who) {
  me = planners[who]
  offered = everyone.filter_map(colleague => {
    favors = all_days.map(day => Favor { colleague, day, asker: who }).filter(it => @qualifies(it))
    days = favors.map(favor => {
      "{favor.day + 1}{if @waiting.any(it => @is_same(it, favor)) { "?" } else { "" }}"
    })

    if days.is_empty() { none } else { some("{names[colleague]} {days.join(" ")}") }
  })

  expect me.offered(id) == offered
  asked = @waiting.filter(it => it.colleague == who).map(it => "{names[it.asker]} {it.day + 1}")
  expect me.waiting_days(id).sorted() == asked.sorted()

  days_off = all_days.filter(day => day >= @begun and @days_off.has((who, day)))
  expect me.listed_off(id) == days_off.map(day => shifts.of(jezero().timing)[day])
  expect not days_off.any(day => @seated(day).has(who))

  listed = all_days.filter(day => {
    if day >= @begun { @seated(day).has(who) } else { day == @begun - 1 and @worked[day].has(who) }
  })

  expect me.send(Server.agenda.mine()).map(duty => duty.day) == listed.map(day => Int(day))
  roster = me.send(Server.rosters.mine(id)) else return
  for day in all_days {
    favor = @accepted.first_where(it => it.day == day and @is_for(it, who))
    expect roster.stand_ins[day]?.name == favor.map(it => copy names[it.colleague])
  }
}

fn Model.check_the_leads_screen(self, id: Str, lead: TestClient) {
  shown = takers_in(lead.send(Server.coverage.by_specialty(id))[0])
  for day in all_days {
    seated = if day < @begun { copy @worked[day] } else { @seated(day) }
    expect Set.of(seated).size == seated.size
    expect shown[day].split('+').list().sorted().join("+")
      == seated.map(who => copy names[who]).sorted().join("+")
  }
}

test "whatever the planners do, the stand-ins are those of a simple model" (steps: List<Step>)
    with scenarios {
  set_time_limit(5m)
  play(() => {
    id = add_jezero()
    var model = Model {
      hours: [(3, 6), (4, 7), (2, 5), (5, 3), (6, 4)],
      partners: List.filled<Who?>(5, none),
    }

    planners = everyone.map(who => {
      (from, until) = model.hours[who]
      entered(id, names[who], between(from, until))
    })

    lead = signed_in("admin")
    opening = [
      Step { who: 0, other: 1, action: :pair_or_split },
      Step { who: 0, other: 0, action: :ask_for_all },
      Step { who: 3, other: 0, action: :accept(4, 5) },
    ]

    for step in opening + steps {
      model.take_step(id, planners, step)
      for who in everyone { model.check_what_is_shown(id, planners, who) }
      model.check_the_leads_screen(id, lead)
    }
  })
}
