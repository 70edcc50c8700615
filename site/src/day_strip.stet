import ../../share/calendar { Calendar }
import ./drift_chart { Mark, tip }

// A campaign in one line, with a cell for each day.
pub view DayStrip(calendar: Calendar, marks: [Mark], label: Str) {
  <svg
    class="strip"
    viewBox="0 0 {marks.size * 10} 1"
    preserveAspectRatio="none"
    role="img"
    aria-label={label}
  >
    for day, mark in marks key day {
      <rect
        class="tone-{mark.tone.name}"
        class.past={day < calendar.begun}
        x={day * 10 + 1}
        width="8"
        height="1"
        data-tip={tip(calendar, day, mark.note)}
      />
    }
  </svg>
}
