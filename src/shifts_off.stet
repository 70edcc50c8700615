// Taking one shift off, and canceling that. It's saved with the planner's hours, so it's as private
// as they are, and is deleted with them.
import calls
import server/backend { Now, Tx, User }
import server/private_rows { Private }
import ../share/clock { LocalShift }
import ./access { Schedule }
import ./availability { is_workable_spec }
import ./lapses
import ./qualifying
import ./roster_rules
import ./rosters
import ./rules
import ./shifts { Shift }
import ./state { campaign_of, PairKey, SavedHours, State }
import ./zones

// Nobody is down for a day to come that has any instant in one of their shifts off, on their own
// roster or as a stand-in. state.stet proves that every change leaves the days fitting like this.
pub proof fn shift_off_is_never_given(
  db: State,
  id: Str,
  planner_id: Str,
  day: Size,
  off: Shift,
  moment: Moment,
  now: Moment,
) {
  require rules.is_sound(db) and lapses.do_stand_ins_fit(db, id, now)
  require every key: PairKey {
    campaign_of(key) != id
      or db.rosters.row(key) is none
      or roster_rules.is_fitting_spec(db, key, now)
  }

  require access.saved_hours(db, id, planner_id) is some(saved) and saved.shifts_off.has(off)
  require off.starts <= moment < off.ends
  require db.campaigns.row(id) is some(campaign)
    and shifts.on_day(campaign.details.timing, day) is some(shift)
    and now < shift.starts <= moment < shift.ends
  claim not qualifying.has_own_seat_spec(db, id, planner_id, day)
  claim db.stand_ins.row((id, planner_id, day)) is none
}

// `local` is the shift on the planner's own clocks.
pub data ShiftOff { shift: Shift, local: LocalShift }

spec fn has_off(db: State, id: Str, planner_id: Str, shift: Shift) -> Bool {
  access.saved_hours(db, id, planner_id) is some(saved) and saved.shifts_off.has(shift)
}

// The planner has the same hours and the same other shifts off.
spec fn changes_just(before: State, after: State, id: Str, planner_id: Str, shift: Shift) -> Bool {
  access.saved_hours(after, id, planner_id)?.details
      == access.saved_hours(before, id, planner_id)?.details
    and every other: Shift {
      other == shift
        or has_off(after, id, planner_id, other) == has_off(before, id, planner_id, other)
    }
}

// Those that haven't begun, with the soonest first.
export query mine(user: User, now: Now, db: State, id: Text) -> List<ShiftOff> {
  claim succeeds and every shift: Shift {
    (any it in result { it.shift == shift })
      == (has_off(db, id, user.id, shift) and now < shift.starts)
  }

  saved = access.own_hours(db, user, id) else return []
  place = zones.saved(saved.details.zone)
  saved.shifts_off
    .filter(shift => now < shift.starts)
    .sorted_by(shift => shift.starts)
    .map(shift => ShiftOff { shift, local: shift.on_clocks(place) })
}

// The day becomes open, unless the partner can work it. `shown` is its shift as the planner saw it.
export mutation take_off(
  user: User,
  edit db: State,
  edit tx: Tx,
  id: Text,
  day: Size,
  shown: Shift,
) {
  spec my_id = old tx.user_id
  claim if user.id == my_id and access.find_schedule(old db, id, old tx.now) returns planned {
    succeeds
      == ((old db).specialties.has((id, my_id))
        and planned.begun <= day < planned.shifts.size
        and planned.shifts[day] == shown
        and qualifying.has_own_seat_spec(old db, id, my_id, day)
        and (old db).stand_ins.row((id, my_id, day)) is none)
  }

  claim if succeeds and user.id == my_id {
    has_off(db, id, my_id, shown) and changes_just(old db, db, id, my_id, shown)
  }

  // No other day of the roster changes hands.
  claim if succeeds
      and user.id == my_id
      and (old db).partners.row((id, my_id)) is some(partner_id) {
    pair = rosters.key_of(id, my_id, partner_id)
    if roster_rules.is_fitting_spec(old db, pair, old tx.now) {
      every other: Size {
        other == day or rosters.taker_on(db, pair, other) == rosters.taker_on(old db, pair, other)
      }
    }
  }

  me = access.acting_planner(db, tx, id)
  schedule = access.find_schedule(db, id, tx.now)
  schedule.check_to_come(day)
  schedule.check_unmoved(day, shown)
  if db.stand_ins.has((id, me.id, day)) {
    fail calls.invalid("You're standing in on day {day + 1}, so release it instead.")
  }

  if not qualifying.has_own_seat(db, id, me.id, day) {
    fail calls.invalid("Day {day + 1} isn't yours.")
  }

  var saved = access.own_hours(db, user, id) else panic("a planner has hours")
  spec was = saved
  saved.shifts_off.push(shown)
  proof spares_other_days(was, saved, schedule.shifts, day)
  save(edit db, schedule, me.id, saved)
}

// Shifts don't overlap, so one that's taken off rules out no other.
proof fn spares_other_days(was: SavedHours, saved: SavedHours, all: [Shift], day: Size) {
  require shifts.are_in_order(all) and day < all.size
  require identical(saved.details, was.details) and saved.shifts_off == was.shifts_off + [all[day]]
  claim every other in 0..all.size {
    other == day or is_workable_spec(saved, all[other]) == is_workable_spec(was, all[other])
  }

  prove every other in 0..all.size { other == day or not all[other].overlaps(all[day]) }
}

// This goes by its time and not by a day, since a lead may have moved the shifts.
export mutation cancel(user: User, edit db: State, edit tx: Tx, id: Text, shift: Shift) {
  spec my_id = old tx.user_id
  claim if user.id == my_id and access.find_schedule(old db, id, old tx.now) returns planned {
    succeeds
      == ((old db).specialties.has((id, my_id))
        and not planned.is_finished()
        and has_off(old db, id, my_id, shift)
        and old tx.now < shift.starts)
  }

  claim if succeeds and user.id == my_id {
    not has_off(db, id, my_id, shift) and changes_just(old db, db, id, my_id, shift)
  }

  me = access.acting_planner(db, tx, id)
  var saved = access.own_hours(db, user, id) else panic("a planner has hours")
  if not saved.shifts_off.has(shift) {
    fail calls.invalid("You don't have that shift off. It may have been canceled already.")
  }

  if shift.starts <= tx.now { fail calls.invalid("That shift off has already begun.") }
  saved.shifts_off.retain(off => off != shift)
  save(edit db, access.find_schedule(db, id, tx.now), me.id, saved)
}

fn save(edit db: State, schedule: Schedule, planner_id: Str, saved: SavedHours) {
  spec id = schedule.campaign_id
  claim identical(access.saved_hours(db, id, planner_id), some(saved))
  claim if (old db).partners.row((id, planner_id)) is some(partner_id) {
    moves_only_misfits(old db, db, schedule, rosters.key_of(id, planner_id, partner_id))
  }

  db.hours.put((schedule.campaign_id, planner_id), Private(planner_id, saved))
  rosters.replan(edit db, schedule, planner_id)
}

// A day changes hands only if it's to come, and doesn't fit the hours that are saved afterwards.
spec fn moves_only_misfits(before: State, after: State, schedule: Schedule, key: PairKey) -> Bool {
  (id, first_id, second_id) = key
  after.rosters.row(key)?.takers.size == schedule.shifts.size
    and every day in 0..schedule.shifts.size {
      first_can = access.can_work(after, id, first_id, schedule.shifts[day])
      second_can = access.can_work(after, id, second_id, schedule.shifts[day])
      taker = rosters.taker_on(before, key, day)
      does_fit = match taker {
        :first => first_can
        :second => second_can
        :nobody => not first_can and not second_can
      }

      if day < schedule.begun or does_fit { rosters.taker_on(after, key, day) == taker }
    }
}
