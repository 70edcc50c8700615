// These tests break each rule on purpose. The mutations never do, so nothing else would notice if
// a rule were weakened or removed.
import ./samples { daily, jezero }

fn sample_state() -> State {
  var db = State {}
  db.campaigns.insert("c", SavedCampaign { details: jezero(), added_by: "lead" })
  for id in ["ann", "bo", "cy", "di"] {
    db.specialties.insert(("c", id), "Mobility")
    db.hours.insert(("c", id), Private(id, SavedHours { details: daily("09:00", "18:00") }))
  }

  db
}

// Returns whether the rules let `user_id` make this edit to the sample.
fn is_allowed(user_id: Str, make_edit: fn(edit State)) -> Bool {
  before = sample_state()
  role = if user_id == "lead" { Role.lead } else { Role.planner }
  var after = copy before, tx = saved_state.fake_tx(user_id, Moment.epoch(), role.rank())
  make_edit(edit after)
  saved_state.run_rules(before, after, edit tx)
  tx.broken_rule is none
}

test "only a team lead can set someone else's name" {
  expect is_allowed(each("ann", "lead"), db => db.names.put("ann", "Ann"))
  expect not is_allowed("bo", db => db.names.put("ann", "Ann"))
}

test "only a team lead adds, changes or deletes a campaign" {
  who = each("lead", "ann")
  renamed = SavedCampaign { details: Campaign { ..jezero(), name: "Gale" }, added_by: "lead" }
  expect is_allowed(who, db => db.campaigns.put(each("c", "d"), renamed)) == (who == "lead")
  expect is_allowed(who, db => db.campaigns.remove("c")) == (who == "lead")
}

test "only you set your specialty and hours" {
  who = each("cy", "di", "lead")
  all_day = Private("cy", SavedHours { details: daily("00:00", "00:00") })
  expect is_allowed(who, db => db.hours.put(("c", "cy"), all_day)) == (who == "cy")
  expect is_allowed(who, db => db.specialties.put(("c", "cy"), "Arm")) == (who == "cy")
  expect is_allowed(who, db => db.hours.remove(("c", "cy"))) == (who != "di")
  expect is_allowed(who, db => db.specialties.remove(("c", "cy"))) == (who != "di")
}
