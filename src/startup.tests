import server/scenarios { checkpoint, kill, move_clock, set_disk_fault, start, stored_rows, wait }
import ./helpers/lead { who_covers }
import ./helpers/samples { Slot, between, daily }
import ./helpers/scenes { mail_to, wait_until }
import ./helpers/teams {
  Team, covered_team, gusev_team, meridiani_team, paired_team, take_14_march_off,
}
import ./main { play }

with scenarios

// A scene can't change the time zone rules. But new hours leave a day alone once it has begun, so
// saving them with the clock put forward leaves a roster that doesn't fit when it's put back.
fn stop_with_stale_rosters(clock_error: Duration, save_hours: fn()) {
  move_clock(clock_error)
  save_hours()
  wait(10m)
  kill()
  move_clock(-clock_error)
}

test "a day that no longer fits changes hands as the server starts, and both partners are told" {
  play(() => {
    Team { id, ann, bo, .. } = meridiani_team()
    wait_until(11, "12:00")
    since = checkpoint()
    stop_with_stale_rosters(24h, () => ann.saves_hours(id, daily("06:00", "18:00")))
    start([])
    expect who_covers(id) == "bo ann bo bo"
    wait(10m)
    mails = [mail_to("ann", since), mail_to("bo", since)]

    kill()
    start([])
    wait_until(12, "10:20")
    expect who_covers(id) == "bo ann bo bo"
    expect ann.listed_days(id).is_empty() and bo.listed_days(id) == [3, 4]
    expect mails[0] == (1, "Meridiani: you have a new roster with bo.")
    expect mails[1] == (1, "Meridiani: you have a new roster with ann.")
    expect since.outgoing_calls("MAIL").size == 2
  })
}

// Jezero's first shift fills slots 3 and 4, and each is one slot later than the last.
fn contain(hours: (Slot, Slot), day: Int) -> Bool {
  length = (hours.1 - hours.0 - 1).floor_mod(8) + 1
  [day + 3, day + 4].all(slot => (slot - hours.0).floor_mod(8) < length)
}

test "whatever no longer fits, the roster that's shown after a start is the one that's worked" (
  anns: (Slot, Slot),
  bos: (Slot, Slot),
  begun: Slot,
) {
  set_time_limit(2m)
  play(() => {
    Team { id, ann, bo, .. } = paired_team()
    wait(27h * begun)
    var saved = List<Text>()
    stop_with_stale_rosters(27h * (7 - begun), () => {
      ann.saves_hours(id, between(anns.0, anns.1))
      bo.saves_hours(id, between(bos.0, bos.1))
      saved = ann.takers(id)
    })

    since = checkpoint()
    start([])
    shown = ann.takers(id)
    for day in 0..8 {
      (ann_can, bo_can) = (contain(anns, day), contain(bos, day))
      fits = [saved, shown].map(roster => match roster[day] {
        "ann" => ann_can
        "bo" => bo_can
        else => not ann_can and not bo_can
      })

      expect if day < begun or fits[0] { shown[day] == saved[day] } else { fits[1] }
    }

    wait(9 * 24h)
    expect ann.takers(id) == shown
    for name in ["ann", "bo"] {
      expect mail_to(name, since).0 == if shown == saved { 0 } else { 1 }
    }
  })
}

test "a roster is mended and mailed about, even if the server crashes as it starts" {
  play(() => {
    Team { id, ann, .. } = meridiani_team()
    wait_until(11, "12:00")
    stop_with_stale_rosters(24h, () => ann.saves_hours(id, daily("06:00", "18:00")))
    since = checkpoint()
    simulate(only: [:crash], () => start([]))
    wait_until(12, "10:20")
    expect who_covers(id) == "bo ann bo bo"
    expect mail_to("ann", since).0 == 1 and mail_to("bo", since).0 == 1
  })
}

test "the server still starts on a full disk, if its rosters fit" {
  play(() => {
    Team { id, ann, .. } = paired_team()
    kill()
    set_disk_fault(:full)
    start([])
    expect ann.roster(id) == "ann ann ann bo bo bo . ."
  })
}

// Day 4 spoils Cy's place in two ways. On day 5, Di's own pair comes to need her.
test "a stand-in who no longer fits is released as the server starts, and the others stay" {
  (whose_hours, covered) =
    each(("cy", "ann ann bo . di cy"), ("bo", "ann ann bo bo di cy"), ("eve", "ann ann bo cy . cy"))
  play(() => {
    (Team { id, ann, bo, cy }, di, eve) = covered_team()
    if whose_hours == "eve" { di.pairs_with(id, eve) }
    wait_until(13, "00:00")
    stop_with_stale_rosters(48h, () => match whose_hours {
      "cy" => cy.saves_hours(id, daily("15:00", "02:00"))
      "bo" => bo.saves_hours(id, daily("12:00", "22:00"))
      else => take_14_march_off(id, eve)
    })

    since = checkpoint()
    start([])
    expect ann.roster(id) == covered and stored_rows("stand_ins").size == 2
    wait_until(17, "00:00")
    expect ann.roster(id) == covered
    for name in ["ann", "bo", if whose_hours == "eve" { "di" } else { "cy" }] {
      expect since.outgoing_calls("MAIL {name}@").count(it => it.contains("no longer standing"))
        == 1
    }
  })
}

test "the server still starts on a full disk, if a day began while it was waiting" {
  play(() => {
    (Team { id, ann, cy, .. }, ..) = gusev_team()
    ann.asks(id, cy, [4, 5, 6])
    cy.accepts(id, [6])
    wait_until(13, "14:00")
    kill()
    set_disk_fault(:full)
    start([])
    expect cy.waiting_days(id) == ["ann 5"] and ann.roster(id) == "ann ann bo . . cy"
  })
}
