// Adding, changing and deleting campaigns, which only a team lead may do.
import calls { Edit, Seen }
import unicode
import server/backend { Now, Staff, Tx }
import ../share/calendar { Calendar }
import ../share/campaign { Campaign, Specialties, Timing }
import ./access
import ./campaigns
import ./entries
import ./lapses
import ./qualifying
import ./roster_rules
import ./rosters
import ./rules
import ./shifts { Shift }
import ./stand_in_rules
import ./state {
  campaign_of, EntryKey, PairKey, RequestKey, SavedCampaign, StandInKey, State, WorkKey,
}
import ./worked_rules
import ./zones

// The shifts that a form's timing would give.
export query preview(_lead: Staff, now: Now, timing: Timing?) -> Calendar? {
  // After a refusal, the form would go on showing the last answer.
  claim succeeds

  typed = try timing
  if not zones.is_listed(typed.zone) { return none }
  shifts.calendar_in(typed.zone, shifts.of(typed), now)
}

// A new campaign starts with the specialties of the last one.
export query usual_specialties(_lead: Staff, db: State) -> Specialties {
  newest = db.campaigns.all().reversed().limit(1).values()
  newest.first()?.details.specialties else ["Mobility", "Robotic arm", "Sampling", "Science"]
}

export query to_edit(_lead: Staff, db: State, id: Text) -> Campaign {
  access.find_campaign(db, id).details
}

export mutation add(_lead: Staff, edit db: State, edit tx: Tx, campaign: Campaign) -> Text {
  check_specialties(campaign.specialties)
  check_timing(campaign.timing, tx.now)
  id = tx.new_id()
  db.campaigns.insert(id, SavedCampaign { details: campaign, added_by: tx.user_id })
  id
}

export mutation update(
  _lead: Staff,
  edit db: State,
  edit tx: Tx,
  id: Text,
  change: Edit<Campaign>,
) -> Campaign {
  campaign = change.over(access.find_campaign(db, id).details)
  save_changes(edit db, tx, id, campaign)
  campaign
}

export mutation delete(_lead: Staff, edit db: State, edit tx: Tx, id: Text, seen: Seen<Campaign>) {
  claim if succeeds {
    every key: RequestKey { campaign_of(key) != id or db.requests.row(key) is none }
  }

  seen.check_unchanged(access.find_campaign(db, id).details)
  lapses.drop_from(edit db, id, 0)
  keys = db.specialties.all().under(id).keys()
  for done, (_, planner_id) in keys {
    invariant every key: EntryKey {
      (campaign_id, _) = key
      if campaign_id == id and db.specialties.row(key) is not none { keys[done..].has(key) }
    }

    invariant lapses.is_edit_of(old db, db)
    invariant entries.drops_only_leavers_requests(old db, db)
    invariant if rules.is_sound(old db) { rules.is_sound(db) }
    invariant if rules.is_sound(old db) { roster_rules.only_removes(old db, db) }
    invariant every key: WorkKey {
      campaign_of(key) == id or identical(db.worked.row(key), (old db).worked.row(key))
    }

    invariant every key: StandInKey {
      identical(
        db.stand_ins.row(key),
        if campaign_of(key) == id { none } else { (old db).stand_ins.row(key) },
      )
    }

    invariant every key: EntryKey {
      (campaign_id, _) = key
      campaign_id == id or db.partners.row(key) == (old db).partners.row(key)
    }

    entries.remove(edit db, id, planner_id, tx.now)
  }

  clear_requests(edit db, id)
  _ = db.worked.remove_range(:under(id))
  db.campaigns.remove(id)
}

fn clear_requests(edit db: State, id: Str) {
  claim identical(db, State { ..old db, requests: db.requests })
  claim db.requests.has_same_origin(old db.requests)
  claim every key: RequestKey {
    db.requests.row(key) == if campaign_of(key) == id { none } else { (old db).requests.row(key) }
  }

  keys = db.requests.all().under(id).keys()
  for done, key in keys {
    invariant every other: RequestKey {
      db.requests.row(other)
        == if keys[..done].has(other) { none } else { (old db).requests.row(other) }
    }

    db.requests.remove(key)
  }
}

// ## Changing a campaign

// All but the last of these claims are what the rules in state.stet need to know.
fn save_changes(edit db: State, tx: Tx, id: Str, campaign: Campaign) {
  spec succeeds_on_sound_data = succeeds and rules.is_sound(old db)
  claim lapses.is_edit_of(old db, db) and db.campaigns.differs_only_at(old db.campaigns, id)
  claim entries.drops_only_leavers_requests(old db, db) and entries.adds_nobody(old db, db)
  claim if succeeds {
    (old db).campaigns.row(id) is some(was)
      and db.campaigns.row(id)?.details == campaign
      and worked_rules.has_place_for_all_spec(was.details, campaign, db, id)
      and every key: PairKey {
        campaign_of(key) != id
          or roster_rules.keeps_worked_shifts_spec(campaign.timing, old db, key, tx.now)
      }
  }

  claim if succeeds_on_sound_data { rules.is_sound(db) }
  claim if succeeds_on_sound_data { keeps_rosters_right(old db, db, id, tx.now) }
  claim if succeeds_on_sound_data {
    every key: PairKey {
      db.rosters.row(key) is none or roster_rules.is_past_kept_spec(old db, db, key, tx.now)
    }
  }

  claim if succeeds_on_sound_data { keeps_worked_days(old db, db, tx.now) }
  claim if succeeds_on_sound_data { keeps_stand_ins(old db, db, id, tx.now) }
  claim if succeeds_on_sound_data and has_same_times(old db, db, id) {
    takes_no_day(old db, db, id, tx.now)
  }

  saved = access.find_campaign(db, id)
  check_changes(db, id, saved.details, campaign, tx.now)
  if shifts.is_correction_or_new_day_count(saved.details.timing, campaign.timing) {
    entries.remove_disabled(edit db, tx, id)
  }

  // Taking a planner out ends their partnership, which moves the days worked in it from the roster
  // to `db.worked`. So the rosters are checked before that, and `db.worked` after it.
  check_ended_pairs_work(db, id, saved.details, campaign)
  proof if rules.is_sound(old db) and can_retime(old db, id, campaign.timing, tx.now) {
    removals_spoil_no_check(old db, db, id, campaign.timing, tx.now)
  }

  spec was = saved.details.timing
  replace_campaign(edit db, id, SavedCampaign { ..saved, details: campaign }, tx.now)
  prove if has_same_times(old db, db, id) { not shifts.is_correction(was, campaign.timing) }
}

// A correction starts every roster afresh, and drops every stand-in and waiting day. Any other save
// drops only those that are past the last day.
fn replace_campaign(edit db: State, id: Str, saved: SavedCampaign, now: Moment) {
  spec was_allowed =
    succeeds and rules.is_sound(old db) and can_retime(old db, id, saved.details.timing, now)
  claim lapses.is_edit_of(old db, db) and db.campaigns.differs_only_at(old db.campaigns, id)
  claim entries.adds_nobody(old db, db)
  claim identical(db, State {
    ..old db,
    campaigns: db.campaigns,
    rosters: db.rosters,
    stand_ins: db.stand_ins,
    waiting_days: db.waiting_days,
  })

  claim if succeeds { db.campaigns.row(id) == saved }
  claim if was_allowed {
    rules.is_sound(db) and keeps_rosters_right(old db, db, id, now)
  }

  claim if was_allowed {
    every key: PairKey { roster_rules.is_past_kept_spec(old db, db, key, now) }
  }

  claim if was_allowed { worked_rules.has_same_work(old db, db, now) }
  claim if was_allowed { keeps_stand_ins(old db, db, id, now) }
  claim if was_allowed and has_same_times(old db, db, id) { takes_no_day(old db, db, id, now) }
  claim if was_allowed {
    every key: PairKey {
      (db.rosters.row(key) is none) == ((old db).rosters.row(key) is none)
    }
  }

  (was, timing) = (access.find_campaign(db, id).details.timing, saved.details.timing)
  if shifts.is_correction(was, timing) {
    lapses.drop_from(edit db, id, 0)
    clear_rosters(edit db, id)
  } else {
    lapses.drop_from(edit db, id, timing.day_count)
  }

  db.campaigns.put(id, saved)
  rosters.replan_all(edit db, access.find_schedule(db, id, now))

  prove if rules.is_sound(old db) and can_retime(old db, id, timing, now) {
    every key: WorkKey {
      every day: Size {
        worked_rules.has_stood_in(db, key, day, now)
          == worked_rules.has_stood_in(old db, key, day, now)
      }
    }
  }

  prove if rules.is_sound(old db) and can_retime(old db, id, timing, now) {
    every key: PairKey { roster_rules.is_past_kept_spec(old db, db, key, now) }
  }

  proof if rules.is_sound(old db) and can_retime(old db, id, timing, now) {
    worked_rules.same_past_is_same_work(old db, db, now)
  }
}

fn clear_rosters(edit db: State, id: Str) {
  claim rosters.only_rosters_differ(old db, db)
  claim every key: PairKey {
    db.rosters.row(key) == if campaign_of(key) == id { none } else { (old db).rosters.row(key) }
  }

  keys = db.rosters.all().under(id).keys()
  for done, key in keys {
    invariant every other: PairKey {
      db.rosters.row(other)
        == if keys[..done].has(other) { none } else { (old db).rosters.row(other) }
    }

    db.rosters.remove(key)
  }
}

// ## Refusals
// A save that has several faults is refused for the first, so their order shows.

// All that can be checked before anyone is taken out.
fn check_changes(db: State, id: Str, was: Campaign, campaign: Campaign, now: Moment) {
  proved require db.campaigns.row(id)?.details == was
  claim if succeeds { can_retime(db, id, campaign.timing, now) }
  claim if succeeds {
    every key: PairKey {
      campaign_of(key) != id or roster_rules.keeps_worked_shifts_spec(campaign.timing, db, key, now)
    }
  }

  check_specialties(campaign.specialties)
  check_none_stranded(db, id, campaign.specialties)
  if campaign.timing == was.timing { return }
  check_timing(campaign.timing, now, saved_zone: was.timing.zone)
  if shifts.edits_more_than_day_count(was.timing, campaign.timing) {
    check_no_current_pair_worked(db, id, now)
  }

  proof if not shifts.is_correction(was.timing, campaign.timing) {
    shifts.only_a_correction_changes_the_past(was.timing, campaign.timing, now)
  }
}

// With both "Arm" and "arm", planners who do the same job would never be matched.
fn check_specialties(specialties: [Text]) {
  if Set.of(specialties.map(name => unicode.name_key(name))).size < specialties.size {
    fail calls.invalid("Two of those specialties have the same name.", field: "specialties")
  }
}

fn check_none_stranded(db: State, id: Str, specialties: [Text]) {
  for chosen in db.specialties.all().under(id).values() {
    if not specialties.has(chosen) {
      fail calls.invalid("{chosen} has planners, so it can't be removed.", field: "specialties")
    }
  }
}

// A campaign may already be under way, since a team can start using the app partway through one.
fn check_timing(timing: Timing, now: Moment, saved_zone: Str? = none) {
  claim if succeeds {
    shifts.on_day(timing, timing.day_count - 1) is some(last) and now < last.starts
  }

  // A campaign can keep a zone that isn't listed, since its times may be fixed by now.
  if saved_zone != timing.zone { zones.check_listed(timing.zone) }
  if shifts.is_start_skipped(timing) {
    fail calls.invalid("The clocks skip that start time on that date, as summer time begins.")
  }

  if shifts.count_begun(shifts.of(timing), now) == timing.day_count {
    fail calls.invalid(
      "All of those shifts have passed. Check the first date and the number of days."
    )
  }
}

const times_are_fixed = "Someone has already worked a shift, so the times are fixed. You can still change the number of days."

// Neither its partners nor its stand-ins have worked a shift.
fn check_no_current_pair_worked(db: State, id: Str, now: Moment) {
  claim if succeeds { has_no_current_work(db, id, now) }

  if db.rosters.all().under(id).keys().any(key => roster_rules.has_pair_worked(db, key, now)) {
    fail calls.invalid(times_are_fixed)
  }

  begun = campaigns.count_begun(db, id, now)
  if db.stand_ins.all().under(id).keys().any(((_, _, day)) => day < begun) {
    fail calls.invalid(times_are_fixed)
  }
}

// The days worked in partnerships that have ended fix the times too, and keep their specialty.
fn check_ended_pairs_work(db: State, id: Str, was: Campaign, campaign: Campaign) {
  claim if succeeds { worked_rules.has_place_for_all_spec(was, campaign, db, id) }

  proof shifts.only_a_correction_moves_a_shift(was.timing, campaign.timing)
  keys = db.worked.all().under(id).keys()
  for done, key in keys {
    invariant every other in keys[..done] {
      (_, _, its_specialty) = other
      db.worked.row(other) is some(kept)
        and worked_rules.has_place_for_spec(was, campaign, its_specialty, kept.days)
    }

    (_, _, specialty) = key
    if not campaign.specialties.any(name => name == specialty) {
      fail calls.invalid(
        "Shifts have been worked in {specialty}, so it can't be removed or renamed.",
        field: "specialties",
      )
    }

    if shifts.edits_more_than_day_count(was.timing, campaign.timing) {
      fail calls.invalid(times_are_fixed)
    }

    // This can only happen if the server's clock has been set back.
    if db.worked.get(key) is some(kept) and kept.days.any(day => day >= campaign.timing.day_count) {
      fail calls.invalid("That would drop a day that has been worked.")
    }
  }
}

// ## For the proofs

spec fn has_no_current_work(db: State, id: Str, now: Moment) -> Bool {
  (every key: PairKey {
    every day: Size {
      campaign_of(key) != id or roster_rules.worked_on(db, key, day, now) is none
    }
  })
    and every key: StandInKey {
      (campaign_id, _, day) = key
      campaign_id != id
        or db.stand_ins.row(key) is none
        or not campaigns.has_begun_spec(db, id, day, now)
    }
}

// A correction needs current pairs that haven't worked. Any other save leaves the shifts where they
// are, and drops none that has begun.
spec fn can_retime(db: State, id: Str, timing: Timing, now: Moment) -> Bool {
  was = db.campaigns.row(id)?.details.timing else return false
  if shifts.is_correction(was, timing) { return has_no_current_work(db, id, now) }
  every day in 0..was.day_count {
    if day < timing.day_count {
      shifts.on_day(was, day) == shifts.on_day(timing, day)
    } else if shifts.on_day(was, day) is some(dropped) {
      now < dropped.starts
    }
  }
}

// Taking planners out leaves the other pairs as they were, so what was checked of them still holds.
proof fn removals_spoil_no_check(
  before: State,
  after: State,
  id: Str,
  timing: Timing,
  now: Moment,
) {
  require identical(after.campaigns, before.campaigns) and entries.adds_nobody(before, after)
  require roster_rules.only_removes(before, after) and can_retime(before, id, timing, now)
  claim can_retime(after, id, timing, now)
  claim every key: PairKey {
    (campaign_id, first_id, second_id) = key
    after.rosters.row(key) is none or every shift: Shift {
      access.can_work(after, campaign_id, first_id, shift)
          == access.can_work(before, campaign_id, first_id, shift)
        and access.can_work(after, campaign_id, second_id, shift)
          == access.can_work(before, campaign_id, second_id, shift)
    }
  }

  claim every key: PairKey {
    after.rosters.row(key) is none or roster_rules.is_past_kept_spec(before, after, key, now)
  }
}

spec fn keeps_rosters_right(before: State, after: State, id: Str, now: Moment) -> Bool {
  every key: PairKey {
    (campaign_id, first_id, second_id) = key
    if after.rosters.row(key) is none {
      true
    } else if campaign_id == id {
      roster_rules.is_fitting_spec(after, key, now)
        and roster_rules.is_past_kept_spec(before, after, key, now)
    } else {
      after.rosters.row(key) == before.rosters.row(key)
        and after.hours.row((campaign_id, first_id)) == before.hours.row((campaign_id, first_id))
        and after.hours.row((campaign_id, second_id)) == before.hours.row((campaign_id, second_id))
    }
  }
}

spec fn keeps_worked_days(before: State, after: State, now: Moment) -> Bool {
  worked_rules.has_same_work(before, after, now) and every key: WorkKey {
    identical(after.worked.row(key), before.worked.row(key))
      or after.campaigns.row(campaign_of(key)) is not none
  }
}

// Only a correction to the times releases a stand-in whose day still suits them.
spec fn keeps_stand_ins(before: State, after: State, id: Str, now: Moment) -> Bool {
  was = before.campaigns.row(id)?.details.timing else return false
  timing = after.campaigns.row(id)?.details.timing else return false
  (every key: StandInKey {
    campaign_of(key) != id
      or before.stand_ins.row(key) is none
      or stand_in_rules.shift_stays_put(after, key, was, timing, now)
  })
    and every other_id: Text {
      (other_id == id and shifts.is_correction(was, timing))
        or lapses.keeps_what_suits(before, after, other_id, now)
    }
}

// The first shift starts and ends at the same instants, and the rest follow it with the same drift.
spec fn has_same_times(before: State, after: State, id: Str) -> Bool {
  was = before.campaigns.row(id)?.details.timing else return false
  timing = after.campaigns.row(id)?.details.timing else return false
  shifts.on_day(was, 0) is some(first)
    and shifts.on_day(timing, 0) == first
    and was.drift == timing.drift
}

// Partners, stand-ins and those who've been asked keep each day that still suits them. A pair can
// only have ended if the number of days has changed, which takes out anyone who is disabled.
spec fn takes_no_day(before: State, after: State, id: Str, now: Moment) -> Bool {
  opaque

  schedule = access.find_schedule(after, id, now) catch _ { return false }
  lapses.keeps_what_suits(before, after, id, now) and every key: PairKey {
    if campaign_of(key) == id and before.rosters.row(key) is not none {
      if after.rosters.row(key) is none {
        before.campaigns.row(id)?.details.timing.day_count != schedule.shifts.size
      } else {
        rosters.keeps_days_that_fit_spec(before, after, schedule, key)
      }
    }
  }
}
