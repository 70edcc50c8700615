// A planner's entry in a campaign, which has their specialty and the hours that they can work.
import calls { Edit }
import server/backend { Now, Tx, User }
import server/private_rows { Private }
import ../share/calendar { Calendar }
import ../share/campaign { Specialty }
import ../share/clock { LocalShift }
import ../share/hours { Hours }
import ./access
import ./availability
import ./lapses
import ./partnerships
import ./roster_rules
import ./rosters
import ./rules
import ./shifts
import ./state { EntryKey, PostKey, RequestKey, SavedHours, StandInKey, State }
import ./worked_rules
import ./zones

pub data Entry { specialty: Specialty, hours: Hours }

export query mine(user: User, db: State, id: Text) -> Entry? { own_entry(db, user, id) }

fn own_entry(db: State, user: User, id: Str) -> Entry? {
  Entry {
    specialty: try db.specialties.get((id, user.id)),
    hours: try access.own_hours(db, user, id)?.details,
  }
}

// A form's hours, with the shifts off that are saved.
fn with_shifts_off(db: State, user: User, id: Str, hours: Hours) -> SavedHours {
  SavedHours { details: hours, shifts_off: access.own_hours(db, user, id)?.shifts_off else [] }
}

// Joins the campaign if the form began from none, and otherwise changes the entry.
export mutation save(
  user: User,
  edit db: State,
  edit tx: Tx,
  id: Text,
  change: Edit<Entry?>,
) -> Entry? {
  claim if succeeds {
    change.over(own_entry(old db, user, id)) is some(typed)
      and db.specialties.row((id, tx.user_id)) == typed.specialty
      and access.saved_hours(db, id, tx.user_id)?.details == typed.hours
  }

  claim if succeeds {
    access.saved_hours(db, id, tx.user_id)?.shifts_off
      == (access.saved_hours(old db, id, user.id)?.shifts_off else [])
  }

  schedule = access.schedule_to_change(db, id, tx.now)
  entry = change.over(own_entry(db, user, id))
    else fail calls.invalid("Give your specialty and your hours.")
  zones.check_listed(entry.hours.zone)
  set_specialty(edit db, id, tx.user_id, entry.specialty)
  db.hours.put((id, tx.user_id), Private(tx.user_id, with_shifts_off(db, user, id, entry.hours)))
  rosters.replan(edit db, schedule, tx.user_id)
  entry
}

fn set_specialty(edit db: State, id: Str, planner_id: Str, specialty: Specialty) {
  if not access.find_campaign(db, id).details.specialties.has(specialty) {
    fail calls.invalid("That isn't one of this campaign's specialties.", field: "specialty")
  }

  if db.specialties.get((id, planner_id)) == specialty { return }
  if db.partners.has((id, planner_id)) {
    fail calls.invalid("End your partnership before you change your specialty.", field: "specialty")
  }

  partnerships.drop_waiting_requests(edit db, id, planner_id)
  db.specialties.put((id, planner_id), specialty)
}

// This is the one change that a planner can make to a campaign that has finished.
export mutation leave(edit db: State, edit tx: Tx, id: Text) {
  spec my_entry = (id, old tx.user_id)
  claim succeeds == (old db).campaigns.has(id)
  claim if succeeds {
    db.hours.row(my_entry) is none
      and db.specialties.row(my_entry) is none
      and db.partners.row(my_entry) is none
  }

  _ = access.find_campaign(db, id)
  tx.allow_when_full()  // Keeping the worked days adds rows, so this isn't just a removal.
  remove(edit db, id, tx.user_id, tx.now)
}

pub fn remove_from_all(edit db: State, planner_id: Str, now: Moment) {
  claim every id: Text {
    db.campaigns.row(id) is none or db.hours.row((id, planner_id)) is none
  }

  claim identical(db.campaigns, old db.campaigns) and identical(db.names, old db.names)
  claim identical(db.waiting_days, old db.waiting_days)
  claim drops_only_leavers_requests(old db, db) and lapses.is_edit_of(old db, db)
  claim if rules.is_sound(old db) { rules.is_sound(db) }
  claim if rules.is_sound(old db) { roster_rules.only_removes(old db, db) }
  claim if rules.is_sound(old db) { worked_rules.only_ends_pairs(old db, db, now) }

  ids = db.campaigns.all().keys()
  for done, id in ids {
    invariant every other_id in ids[..done] { db.hours.row((other_id, planner_id)) is none }
    invariant drops_only_leavers_requests(old db, db) and lapses.is_edit_of(old db, db)
    invariant if rules.is_sound(old db) { rules.is_sound(db) }
    invariant if rules.is_sound(old db) { roster_rules.only_removes(old db, db) }
    invariant if rules.is_sound(old db) { worked_rules.only_ends_pairs(old db, db, now) }

    remove(edit db, id, planner_id, now)
  }
}

// Earlier releases left a disabled planner in the campaigns that had finished, so call this if one
// resumes.
pub fn remove_disabled(edit db: State, tx: Tx, id: Str) {
  claim identical(db.campaigns, old db.campaigns) and adds_nobody(old db, db)
  claim identical(db.waiting_days, old db.waiting_days)
  claim drops_only_leavers_requests(old db, db) and lapses.is_edit_of(old db, db)
  claim if rules.is_sound(old db) { rules.is_sound(db) }
  claim if rules.is_sound(old db) { roster_rules.only_removes(old db, db) }
  claim if rules.is_sound(old db) { worked_rules.only_ends_pairs(old db, db, tx.now) }

  for (_, planner_id) in db.specialties.all().under(id).keys() {
    invariant adds_nobody(old db, db)
    invariant drops_only_leavers_requests(old db, db) and lapses.is_edit_of(old db, db)
    invariant if rules.is_sound(old db) { rules.is_sound(db) }
    invariant if rules.is_sound(old db) { roster_rules.only_removes(old db, db) }
    invariant if rules.is_sound(old db) { worked_rules.only_ends_pairs(old db, db, tx.now) }

    if tx.members.get(planner_id)?.disabled == true { remove(edit db, id, planner_id, tx.now) }
  }
}

pub fn remove(edit db: State, id: Str, planner_id: Str, now: Moment) {
  claim lapses.is_edit_of(old db, db)
  claim if rules.is_sound(old db) { worked_rules.only_ends_pairs(old db, db, now) }

  partnerships.split_up(edit db, id, planner_id, now)
  partnerships.drop_waiting_requests(edit db, id, planner_id)
  db.specialties.remove((id, planner_id))
  db.hours.remove((id, planner_id))
}

// What a loop over `remove` keeps true, for the proofs of the rules.
pub spec fn adds_nobody(before: State, after: State) -> Bool {
  identical(after.names, before.names)
    and (every key: EntryKey {
      (after.specialties.row(key) is none
          or after.specialties.row(key) == before.specialties.row(key))
        and (after.hours.row(key) is none or after.hours.row(key) == before.hours.row(key))
        and (after.partners.row(key) is none or after.partners.row(key) == before.partners.row(key))
    })
    and (every key: StandInKey {
      after.stand_ins.row(key) is none or after.stand_ins.row(key) == before.stand_ins.row(key)
    })
    and every key: PostKey {
      after.waiting_days.row(key) is none
        or after.waiting_days.row(key) == before.waiting_days.row(key)
    }
}

pub spec fn drops_only_leavers_requests(before: State, after: State) -> Bool {
  every key: RequestKey {
    (id, asker_id, asked_id) = key
    after.requests.row(key) == before.requests.row(key)
      or (after.requests.row(key) is none
        and before.requests.row(key) == :waiting
        and (after.specialties.row((id, asker_id)) is none
          or after.specialties.row((id, asked_id)) is none))
  }
}

// How some hours fit a campaign. `workable` says, for each day, whether they contain its shift.
pub data Fit {
  hours: Hours,
  shifts_off: List<LocalShift>,
  calendar: Calendar,
  workable: List<Bool>,
}

export query my_fit(user: User, now: Now, db: State, id: Text) -> Fit? {
  fit_of(db, id, try access.own_hours(db, user, id), now)
}

// The same for hours that are still being typed.
export query preview(user: User, now: Now, db: State, id: Text, hours: Hours?) -> Fit? {
  // After a refusal, the form would go on showing the last answer.
  claim if db.campaigns.has(id) { succeeds }

  typed = try hours
  if not zones.is_listed(typed.zone) { return none }
  fit_of(db, id, with_shifts_off(db, user, id, typed), now)
}

fn fit_of(db: State, id: Str, saved: SavedHours, now: Moment) -> Fit {
  claim if succeeds {
    result.workable == access.days_for(saved, access.find_schedule(db, id, now).shifts)
  }

  schedule = access.find_schedule(db, id, now)
  Fit {
    hours: saved.details,
    shifts_off: shifts.calendar_in(saved.details.zone, saved.shifts_off, now).shifts,
    calendar: shifts.calendar_in(saved.details.zone, schedule.shifts, now),
    workable: availability.workable_days(saved, schedule.shifts),
  }
}
