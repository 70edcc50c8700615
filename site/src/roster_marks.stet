// The color and the words that say who takes each of a roster's days.
import ../../src/account { Named }
import ../../src/rosters { Roster }
import ../../src/sharing { Taker }
import ./drift_chart { Mark }

pub fn open_days_of(roster: Roster) -> List<Bool> {
  List.filled_by(roster.days.size, day => mark_on(roster, day).tone is :open)
}

pub fn mark_on(roster: Roster, day: Size) -> Mark {
  taker_mark(roster.days[day].taker, roster.stand_ins[day], "You", roster.partner_name)
}

pub fn taker_mark(taker: Taker, stand_in: Named?, first_name: Str, second_name: Str) -> Mark {
  match taker {
    :first => Mark { tone: :mine, note: first_name }
    :second => Mark { tone: :theirs, note: second_name }
    :nobody if stand_in is some(it) => Mark { tone: :stand_in, note: "{it.name} (stand-in)" }
    :nobody => Mark { tone: :open, note: "Open" }
  }
}
