// These tests break each rule on purpose. The mutations never do, so nothing else would notice if
// a rule were weakened or removed.
import ./helpers/samples { at, daily, date, jezero }
import ./rosters

const during_day_one = date("2027-03-02").at(at("10:00"))

// Everyone can work days 1 and 2. Ann and Bo are partners, and Cy has asked Di.
fn sample_state() -> State {
  var db = State {}
  db.campaigns.insert("c", SavedCampaign { details: jezero(), added_by: "lead" })
  for id in ["ann", "bo", "cy", "di"] { force_entry(edit db, id) }
  force_pair(edit db, "ann", "bo")
  force_day(edit db, 0, :first)
  db.requests.insert(("c", "cy", "di"), :waiting)
  db
}

fn force_entry(edit db: State, id: Str) {
  db.names.insert(id, "Someone")
  db.specialties.insert(("c", id), "Mobility")
  db.hours.insert(("c", id), Private(id, SavedHours { details: daily("09:00", "18:00") }))
}

fn force_day(edit db: State, day: Int, taker: Taker) {
  _ = db.rosters.update(("c", "ann", "bo"), roster => { roster.takers[day] = taker })
}

fn force_partners(edit db: State, one: Str, other: Str) {
  db.partners.put(("c", one), other)
  db.partners.put(("c", other), one)
}

// This gives them a roster too, in which the first has day 2.
fn force_pair(edit db: State, one: Str, other: Str) {
  force_partners(edit db, one, other)
  takers = List.filled_by(8, day => if day == 1 { Taker.first } else { Taker.nobody })
  db.rosters.put(rosters.key_of("c", one, other), SavedRoster { takers })
}

// This keeps the day that Ann has worked.
fn force_split(edit db: State) {
  db.partners.clear()
  db.rosters.clear()
  force_worked(edit db, "ann", [0])
}

fn force_worked(edit db: State, id: Str, days: [Size], specialty: Str = "Mobility") {
  db.worked.put(("c", id, specialty), WorkedDays { days })
}

// Returns whether the rules let `user_id` make this edit to the sample.
fn is_allowed(user_id: Str, make_edit: fn(edit State)) -> Bool {
  broken_rule(sample_state(), user_id, make_edit) is none
}

fn broken_rule(before: State, user_id: Str, make_edit: fn(edit State)) -> Text? {
  role = if user_id == "lead" { Role.lead } else { Role.planner }
  var after = copy before, tx = saved_state.fake_tx(user_id, during_day_one, role.rank())
  make_edit(edit after)
  saved_state.run_rules(before, after, edit tx)
  tx.broken_rule.map(rule => "{rule.text()}")
}

test "only a team lead can set someone else's name" {
  expect is_allowed(each("ann", "lead"), db => db.names.put("ann", "Ann"))
  expect not is_allowed("bo", db => db.names.put("ann", "Ann"))
}

test "only a team lead adds an account" {
  who = each("lead", "ann", "stranger", "")
  expect is_allowed(who, db => db.names.put("stranger", "Bo")) == (who == "lead")
}

test "only a team lead adds, changes or deletes a campaign" {
  who = each("lead", "ann")
  renamed = SavedCampaign { details: Campaign { ..jezero(), name: "Gale" }, added_by: "lead" }
  expect is_allowed(who, db => db.campaigns.put(each("c", "d"), renamed)) == (who == "lead")
  expect is_allowed(who, db => {
    db.campaigns.remove("c")
    force_split(edit db)
    db.worked.clear()
    db.specialties.clear()
    db.hours.clear()
  }) == (who == "lead")
}

test "only you set your specialty and hours" {
  who = each("cy", "di", "lead")
  all_day = Private("cy", SavedHours { details: daily("00:00", "00:00") })
  expect is_allowed(who, db => db.hours.put(("c", "cy"), all_day)) == (who == "cy")
  expect is_allowed(who, db => db.specialties.put(("c", "cy"), "Arm")) == (who == "cy")
  expect is_allowed(who, db => {
    db.hours.remove(("c", "cy"))
    db.specialties.remove(("c", "cy"))
  }) == (who != "di")

  rule = "only you set your specialty and hours"
  expect broken_rule(sample_state(), "di", db => db.hours.remove(("c", "cy"))) == rule
  expect broken_rule(sample_state(), "di", db => db.specialties.remove(("c", "cy"))) == rule
}

fn force_day_off(edit db: State, id: Str, day: Size, until: Str = "18:00") {
  shifts_off: List<Shift> = [copy shifts.of(jezero().timing)[day]]
  db.hours.put(("c", id), Private(id, SavedHours { details: daily("09:00", until), shifts_off }))
}

test "only you take your shifts off, or cancel them" {
  (who, rule) = (each("ann", "bo", "lead", ""), "only you set your specialty and hours")
  var before = sample_state()
  broken = broken_rule(before, who, db => force_day_off(edit db, "bo", 1))
  expect broken == if who == "bo" { none } else { some(Text(rule)) }
  force_day_off(edit before, "bo", 1)
  expect broken_rule(before, who, db => force_hours(edit db, "bo", "18:00")) == broken
}

test "nobody keeps or is given a shift that they've taken off" {
  rule = "a day goes to someone whose hours contain its shift, or else is open"
  var before = sample_state()
  expect broken_rule(before, "ann", db => force_day_off(edit db, "ann", 1)) == rule
  force_day_off(edit before, "bo", 1)
  expect broken_rule(before, "ann", db => force_day(edit db, 1, :second)) == rule
  expect is_left_lapsed(state_with_a_stand_in(), db => force_day_off(edit db, "cy", 2, "21:00"))
}

test "an entry has a campaign, a specialty and the planner's own hours" {
  (before, rule) =
    (sample_state(), "an entry has a campaign, a specialty and the planner's own hours")
  expect broken_rule(before, "cy", db => db.hours.remove(("c", "cy"))) == rule
  expect broken_rule(before, "cy", db => db.specialties.remove(("c", "cy"))) == rule

  readable_by_di = Private("di", SavedHours { details: daily("09:00", "18:00") })
  expect broken_rule(before, "cy", db => db.hours.put(("c", "cy"), readable_by_di)) == rule
  expect broken_rule(before, "lead", db => {
    db.campaigns.remove("c")
    force_split(edit db)
    db.worked.clear()
  }) == rule
}

test "only you ask or decline in your name" {
  who = each("cy", "di", "lead")
  expect is_allowed(who, db => db.requests.put(("c", "di", "cy"), :waiting)) == (who == "di")
  expect is_allowed(who, db => db.requests.put(("c", "cy", "di"), :declined)) == (who == "di")
  expect not is_allowed(who, db => db.requests.put(("c", "di", "cy"), :declined))
}

test "only the asker withdraws a request, and only the one who declined it takes that back" {
  who = each("ann", "cy", "di", "lead")
  expect is_allowed(who, db => db.requests.remove(("c", "cy", "di"))) == (who == "cy")

  var declined = sample_state()
  declined.requests.put(("c", "cy", "di"), :declined)
  expect broken_rule(declined, who, db => db.requests.remove(("c", "cy", "di"))) is not none
  expect (broken_rule(declined, who, db => {
    db.requests.remove(("c", "cy", "di"))
    db.requests.put(("c", "di", "cy"), :waiting)
  }) is none) == (who == "di")

  expect broken_rule(declined, who, db => db.requests.put(("c", "cy", "di"), :waiting))
    == "only you ask, withdraw or decline in your name"
}

test "a planner who changes specialty drops their own waiting requests, and no others" {
  var before = sample_state()
  force_entry(edit before, "ed")
  (who, request) = (each("cy", "di", "ed"), each(Request.all))
  before.requests.put(("c", "cy", "di"), request)
  broken = broken_rule(before, who, db => {
    db.specialties.put(("c", who), "Arm")
    db.requests.clear()
  })

  expect (broken is none) == (who != "ed" and request is :waiting)
}

test "both planners agree to a partnership" {
  who = each("ann", "cy", "di", "lead")
  expect is_allowed(who, db => force_pair(edit db, "cy", "di")) == (who == "di")

  var declined = sample_state()
  declined.requests.put(("c", "cy", "di"), :declined)
  expect broken_rule(declined, who, db => force_pair(edit db, "cy", "di"))
    == "both planners agree to a partnership"
}

test "only one of the pair or a team lead ends a partnership" {
  who = each("ann", "bo", "cy", "lead")
  expect is_allowed(who, db => force_split(edit db)) == (who != "cy")
}

test "partners are two planners of one specialty, who have only each other" {
  rule = "partners are two planners of one specialty, who have only each other"
  var before = sample_state()
  force_worked(edit before, "ann", [0])  // so that these edits break no other rule
  before.specialties.put(("c", "di"), "Arm")
  for asked in ["ann", "cy", "outsider"] { before.requests.put(("c", "cy", asked), :waiting) }

  asked = each("ann", "cy", "di", "outsider")
  expect broken_rule(before, asked, db => force_partners(edit db, asked, "cy")) == rule
  expect broken_rule(before, "ann", db => db.partners.remove(("c", "ann"))) == rule
  expect broken_rule(before, "ann", db => db.specialties.put(("c", "ann"), "Arm")) == rule
}

test "each pair has a roster, and each roster a pair" {
  rule = "each pair has a roster, and each roster a pair"
  var before = sample_state()
  force_worked(edit before, "ann", [0])  // so that these edits break no other rule
  expect broken_rule(before, "ann", db => db.rosters.clear()) == rule
  expect broken_rule(before, "ann", db => db.partners.clear()) == rule
  expect broken_rule(before, "di", db => force_partners(edit db, "cy", "di")) == rule
  expect broken_rule(before, "di", db => {
    force_pair(edit db, "cy", "di")
    db.rosters.put(("c", "di", "cy"), db.rosters.get(("c", "cy", "di")) else never)
  }) == rule
}

test "only one of the pair or a team lead changes a roster" {
  who = each("ann", "bo", "cy", "lead")
  expect is_allowed(who, db => force_day(edit db, 1, :second)) == (who != "cy")
}

test "the server itself may hand over a day that no longer fits, but not one that does" {
  var stale = sample_state()
  stale.hours.put(("c", "ann"), Private("ann", SavedHours { details: daily("09:00", "17:59") }))
  rule = "only one of the pair or a team lead changes a roster, unless a day no longer fits"
  expect broken_rule(stale, "", db => force_day(edit db, 1, :second)) is none
  expect broken_rule(stale, "cy", db => force_day(edit db, 1, :second)) == rule
  expect broken_rule(sample_state(), "", db => force_day(edit db, 1, :second)) == rule
}

test "a day goes to someone whose hours contain its shift, or else is open" {
  expect is_allowed("ann", db => force_day(edit db, 1, :second))
  expect not is_allowed("ann", db => force_day(edit db, 1, :nobody))
  expect not is_allowed("ann", db => force_day(edit db, 2, each(:first, :second)))

  shorter = Private("ann", SavedHours { details: daily("09:00", "17:59") })
  expect not is_allowed("ann", db => db.hours.put(("c", "ann"), shorter))
  expect not is_allowed("lead", db => {
    _ = db.campaigns.update("c", saved => { saved.details.timing.drift.minutes = 181 })
  })
}

test "a shift that has begun never changes hands" {
  expect not is_allowed("ann", db => force_day(edit db, 0, each(:second, :nobody)))
  expect not is_allowed("lead", db => {
    _ = db.campaigns.update("c", saved => { saved.details.timing.length.hours = 5 })
  })
}

test "a shift that a pair has worked isn't moved, even as their partnership ends" {
  (hours, day_count, rule) =
    each<(Int, Int, Text?)>((6, 9, none), (5, 8, "a shift that a pair has worked is never moved"))
  expect broken_rule(sample_state(), "lead", db => {
    force_split(edit db)
    _ = db.campaigns.update("c", saved => {
      saved.details.timing.length.hours = hours
      saved.details.timing.day_count = day_count
    })
  }) == rule
}

test "a partnership can't end without keeping just the days that each planner worked" {
  (id, days, specialty) = each<(Text, List<Size>, Text)>(
    ("ann", [], "Mobility"),
    ("ann", [0, 1], "Mobility"),
    ("ann", [0], "Arm"),
    ("bo", [0], "Mobility"),
  )

  rule = "who worked each day is kept until the campaign is deleted"
  expect broken_rule(sample_state(), "ann", db => {
    force_split(edit db)
    db.worked.clear()
  }) == rule

  expect broken_rule(sample_state(), "ann", db => {
    force_split(edit db)
    force_worked(edit db, id, days, specialty)
  }) == rule
}

test "nobody edits the days that are kept" {
  var before = sample_state()
  force_split(edit before)
  (who, rule) = (each("ann", "lead"), "who worked each day is kept until the campaign is deleted")
  expect broken_rule(before, who, db => db.worked.clear()) == rule
  expect broken_rule(before, who, db => force_worked(edit db, "ann", [0, 1])) == rule
  expect broken_rule(before, who, db => force_worked(edit db, "cy", [0])) == rule
}

test "a day that's kept has its shift and its specialty, and goes with its campaign" {
  var before = sample_state()
  force_split(edit before)
  rule = "a day that's kept has its shift and its specialty"
  (hours, specialty, broken) =
    each<(Int, Specialty, Text?)>((6, "Mobility", none), (5, "Mobility", rule), (6, "Arm", rule))
  expect broken_rule(before, "lead", db => {
    _ = db.campaigns.update("c", saved => {
      saved.details.timing.length.hours = hours
      saved.details.specialties = [specialty]
    })
  }) == broken

  expect broken_rule(before, "lead", db => {
    db.campaigns.remove("c")
    db.specialties.clear()
    db.hours.clear()
  }) == rule
}

test "a new pair can't be given a shift that has begun" {
  expect broken_rule(sample_state(), "di", db => {
    force_pair(edit db, "cy", "di")
    _ = db.rosters.update(("c", "cy", "di"), roster => { roster.takers[0] = :first })
  }) == "a shift that has begun never changes hands"
}

test "a release starts on sound rows, but not on a roster with more days than its campaign" {
  var db = sample_state()
  expect rules.has_sound_rows(db)
  _ = db.rosters.update(("c", "ann", "bo"), roster => { roster.takers.push(:first) })
  expect not rules.has_sound_rows(db)
}

// ## Stand-ins

// Cy and Di can also work day 3, which is open on Ann and Bo's roster. Ann has asked Cy for it.
fn state_with_a_request() -> State {
  var db = sample_state()
  for id in ["cy", "di"] { force_hours(edit db, id, "21:00") }
  db.waiting_days.put(post("cy"), "ann")
  db
}

fn force_hours(edit db: State, id: Str, until: Str) {
  db.hours.put(("c", id), Private(id, SavedHours { details: daily("09:00", until) }))
}

fn post(colleague_id: Str, day: Size = 2) -> PostKey { ("c", colleague_id, day, "ann", "bo") }

test "only one of a pair asks for a stand-in, in their own name" {
  (who, asker_id) = (each("ann", "bo", "di", "lead"), each("ann", "di"))
  before = state_with_a_request()
  expect (broken_rule(before, who, db => db.waiting_days.put(post("di"), asker_id)) is none)
    == (who == "ann" and asker_id == "ann")
  expect broken_rule(before, "bo", db => db.waiting_days.put(post("cy"), "bo")) is not none
}

fn force_stand_in(edit db: State, id: Str, day: Size = 2, specialty: Str = "Mobility") {
  db.stand_ins.put(("c", id, day), StandIn { first_id: "ann", second_id: "bo", specialty })
}

fn state_with_a_stand_in() -> State {
  var db = state_with_a_request()
  db.waiting_days.clear()
  force_stand_in(edit db, "cy")
  db
}

test "you stand in only on a day that you were asked for and accepted" {
  (who, stand_in_id) = (each("ann", "cy", "di", "lead"), each("cy", "di"))
  specialty = each("Mobility", "Arm")
  broken = broken_rule(
    state_with_a_request(),
    who,
    db => force_stand_in(edit db, stand_in_id, specialty: specialty),
  )

  expect (broken is none) == (who == "cy" and stand_in_id == "cy" and specialty == "Mobility")
}

// Cy stood in on day 1, which is under way.
fn state_with_a_day_stood_in() -> State {
  var db = sample_state()
  force_day(edit db, 0, :nobody)
  force_stand_in(edit db, "cy", 0)
  db
}

test "a stand-in's shift that has begun is kept, under its specialty" {
  (before, who) = (state_with_a_day_stood_in(), each("ann", "lead"))
  rule = "who worked each day is kept until the campaign is deleted"
  expect broken_rule(before, who, db => db.stand_ins.remove(("c", "cy", 0))) == rule

  specialty = each("Mobility", "Arm")
  expect broken_rule(before, who, db => {
    db.partners.clear()
    db.rosters.clear()
    db.stand_ins.remove(("c", "cy", 0))
    force_worked(edit db, "cy", [0], specialty)
  }) == if specialty == "Arm" { some(Text(rule)) } else { none }
}

test "a shift that a stand-in has worked isn't moved" {
  expect broken_rule(state_with_a_day_stood_in(), "lead", db => {
    _ = db.campaigns.update("c", saved => { saved.details.timing.length.minutes = 1 })
    force_day(edit db, 1, :nobody)
  }) == "a shift that a stand-in keeps or has worked is never moved"
}

test "a release doesn't start on a seat with two people, or on a stand-in with no such seat" {
  var db = state_with_a_stand_in()
  expect rules.has_sound_rows(db)
  force_stand_in(edit db, "di", each(2, 8))
  expect not rules.has_sound_rows(db)
}

// `broken_rule` drops what has lapsed before it runs the rules, as every change does. This doesn't.
fn is_left_lapsed(before: State, make_edit: fn(edit State)) -> Bool {
  var after = copy before
  make_edit(edit after)
  not stand_in_rules.none_has_lapsed(before, after, during_day_one)
}

test "a colleague has or waits on only days that they qualify for" {
  has_it = each(false, true)
  before = if has_it { state_with_a_stand_in() } else { state_with_a_request() }
  expect is_left_lapsed(before, db => db.waiting_days.put(post("di"), "ann")) == has_it
  for unfit in [post("di", 0), post("di", 1), post("di", 3), post("di", 8), post("ed")] {
    expect is_left_lapsed(before, db => db.waiting_days.put(unfit, "ann"))
  }

  expect is_left_lapsed(before, db => force_hours(edit db, "cy", "20:59"))
  expect is_left_lapsed(before, db => db.specialties.put(("c", "cy"), "Arm"))
  expect is_left_lapsed(before, db => force_split(edit db))
}

test "only the pair or the colleague drops a day that still fits" {
  who = each("ann", "bo", "cy", "di", "lead", "")
  broken = broken_rule(state_with_a_request(), who, db => db.waiting_days.remove(post("cy")))
  expect (broken is none) == (who is "ann" | "bo" | "cy")
  expect broken_rule(state_with_a_stand_in(), who, db => db.stand_ins.remove(("c", "cy", 2)))
    == broken
}
