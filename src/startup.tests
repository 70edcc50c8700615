import server/scenarios { checkpoint, kill, move_clock, start, wait }
import ./entries { save_entry }
import ./main { play }
import ./matches { Team }
import ./notices { mail_to }
import ./samples { daily }
import ./worked_days { listed_days, meridiani_team, wait_until, who_covers }

with scenarios

// A scene can't change the time zone rules. But new hours leave a day alone once it has begun, so
// saving them with the clock put forward leaves a roster that doesn't fit when it's put back.
fn restart_on_stale_rosters(clock_error: Duration, save_hours: fn()) {
  move_clock(clock_error)
  save_hours()
  kill()
  move_clock(-clock_error)
  start([])
}

test "a day that no longer fits changes hands as the server starts, and both partners are told" {
  play(() => {
    Team { id, ann, bo, .. } = meridiani_team()
    wait_until(11, "12:00")
    since = checkpoint()
    restart_on_stale_rosters(24h, () => save_entry(ann, id, daily("06:00", "18:00")))
    expect who_covers(id) == "bo ann bo bo"
    wait(10m)
    mails = [mail_to("ann", since), mail_to("bo", since)]

    kill()
    start([])
    wait_until(12, "10:20")
    expect who_covers(id) == "bo ann bo bo"
    expect listed_days(id, ann).is_empty() and listed_days(id, bo) == [3, 4]
    expect mails[0] == (1, "Meridiani: you have a new roster with bo.")
    expect mails[1] == (1, "Meridiani: you have a new roster with ann.")
    expect since.outgoing_calls("MAIL").size == 2
  })
}
