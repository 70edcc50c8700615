import ../../share/calendar { Calendar }
import ../../share/clock { day_of }
import ../../share/day_lists { stretches_of }
import ./words

// Lists the stretches of open days that are still to come.
pub view OpenDays(calendar: Calendar, is_open: [Bool]) {
  live stretches =
    stretches_of(is_open[..min(is_open.size, calendar.shifts.size)], from: calendar.begun)

  <div class="row open-days">
    <strong>
      if @stretches.is_empty() { "No day to come is open." } else { "Open" }
    </strong>
    <ul>
      for (first, last) in @stretches key first {
        <li class="badge warning">{describe(calendar, first, last)}</li>
      }
    </ul>
  </div>
}

fn describe(calendar: Calendar, first: Int, last: Int) -> Text {
  from = words.short_date(day_of(calendar.shifts[first].start()))
  until = words.short_date(day_of(calendar.shifts[last].start()))
  if first == last {
    "Day {first + 1} · {from}"
  } else {
    "Days {first + 1}–{last + 1} · {from} to {until}"
  }
}
