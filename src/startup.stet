// What the server does to the saved data as it starts.
import server/rules as callers
import ./access
import ./lapses
import ./roster_rules
import ./rosters
import ./rules
import ./state { campaign_of, database, PairKey, State }

// A release may bring new time zone rules, which change the days that a planner's hours contain.
// Call this before serving, so that a day isn't shown with one planner and saved with another.
pub fn mend_rosters() {
  for id in database.state().campaigns.all().keys() {
    // Looking first lets the server start on a full disk, when there's nothing to save.
    if not needs_mending(database.state(), id, Clock.now()) { continue }
    database.change(callers.no_caller(), (db, tx) => mend(edit db, id, tx.now))
  }
}

spec fn is_mended(db: State, id: Str, now: Moment) -> Bool {
  lapses.do_all_fit(db, id, now) and every key: PairKey {
    campaign_of(key) != id
      or db.rosters.row(key) is none
      or roster_rules.is_fitting_spec(db, key, now)
  }
}

pub fn needs_mending(db: State, id: Str, now: Moment) -> Bool {
  claim if succeeds and rules.is_sound(db) { result == not is_mended(db, id, now) }

  if lapses.has_lapses(db, id, now) { return true }
  if access.find_schedule(db, id, now).is_finished() { return false }
  keys = db.rosters.all().under(id).keys()
  for done, key in keys {
    invariant every other in keys[..done] { roster_rules.is_fitting_spec(db, other, now) }

    if not roster_rules.is_fitting(db, key, now) { return true }
  }

  false
}

fn mend(edit db: State, id: Str, now: Moment) {
  claim if succeeds and rules.is_sound(old db) { is_mended(db, id, now) }
  claim lapses.is_edit_of(old db, db)
  claim every other_id: Text { lapses.keeps_what_suits(old db, db, other_id, now) }

  rosters.replan_all(edit db, access.find_schedule(db, id, now))
  lapses.drop(edit db, id, now)
}
