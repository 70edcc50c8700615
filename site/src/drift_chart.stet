// A campaign at a glance. Each date is a column that runs from midnight to midnight, so the shifts
// step down the chart, and one that crosses midnight goes on at the top of the next column.
import ../../share/calendar { Calendar }
import ../../share/clock { LocalShift, Span, day_of, minutes_per_day }
import ../../share/hours { Hours }
import ./tones { Tone }
import ./words

// How one day's shift is drawn, and what its tooltip adds.
pub data Mark { tone: Tone = :plain, note: Text = "" }

// The part of a Span that's on one date, in minutes since midnight.
data Piece { day: Int, top: Int, height: Int }

const column_width = 10
const most_date_labels = 6

// `hours` are shaded behind the shifts, apart from `shifts_off`.
pub view DriftChart(
  calendar: Calendar,
  marks: [Mark] = [],
  hours: Hours? = none,
  shifts_off: [LocalShift] = [],
) {
  live first_day = day_of(calendar.shifts.first()?.start() else 0)
  live columns = day_of((calendar.shifts.last()?.end() else 1) - 1) - @first_day + 1

  <div class="chart">
    <div class="clock" aria-hidden="true">
      for hour in [0, 6, 12, 18, 24] { <span>"{hour.zero_pad(2)}:00"</span> }
    </div>
    <svg
      viewBox="0 0 {@columns * column_width} {minutes_per_day}"
      preserveAspectRatio="none"
      role="img"
      aria-label="Each day's shift, in {words.zone_time(calendar.zone)}"
    >
      if hours is some(own) {
        for i, piece in free_pieces(own, shifts_off, @first_day, @columns) key i {
          <rect
            class="tone-free"
            x={(piece.day - @first_day) * column_width}
            y={piece.top}
            width={column_width}
            height={piece.height}
          />
        }
      }
      for hour in [6, 12, 18] {
        <line x1="0" x2={@columns * column_width} y1={hour * 60} y2={hour * 60}/>
      }
      for day, shift in calendar.shifts key day {
        mark = marks.get(day) else Mark {}
        <g
          class="shift tone-{mark.tone.name}"
          class.past={day < calendar.begun}
          data-tip={tip(calendar, day, mark.note)}
        >
          for i, piece in pieces(shift.spans) key i {
            <rect
              x={(piece.day - @first_day) * column_width + 1}
              y={piece.top}
              width={column_width - 2}
              height={piece.height}
            />
          }
        </g>
      }
    </svg>
    <DateLabels first_day={@first_day} columns={@columns}/>
  </div>
}

view DateLabels(first_day: Int, columns: Int) {
  live step = max(1, columns.ceil_div(most_date_labels))

  <div class="dates" aria-hidden="true">
    for label in 0..(columns + @step / 2) / @step {
      <span style.left="{F64(label * @step) * 100.0 / F64(columns)}%">
        {words.short_date(first_day + label * @step)}
      </span>
    }
  </div>
}

pub fn tip(calendar: Calendar, day: Int, note: Str) -> Text {
  shift = calendar.shifts.get(day) else return note
  when = "Day {day + 1} · {words.shift_date(shift)} · {words.shift_times(shift)}"
  if note.is_empty() { when } else { "{when} · {note}" }
}

fn pieces(spans: [Span]) -> List<Piece> {
  var found = List<Piece>()
  for span in spans {
    for day in day_of(span.start)..=day_of(span.end - 1) {
      midnight = day * minutes_per_day
      top = max(span.start - midnight, 0)
      found.push(Piece { day, top, height: min(span.end - midnight, minutes_per_day) - top })
    }
  }

  found
}

fn free_pieces(
  hours: Hours,
  shifts_off: [LocalShift],
  first_day: Int,
  columns: Int,
) -> List<Piece> {
  // The night before the first date may run into it.
  var openings = List<Span>()
  for day in first_day - 1..first_day + columns {
    openings.append(hours.windows.filter_map(window => window.opening_on(day)))
  }

  gaps = shifts_off.flat_map(off => copy off.spans).sorted_by(gap => gap.start)
  pieces(openings.flat_map(opening => without(opening, gaps))).filter(piece => {
    date = Span { start: piece.day * minutes_per_day, end: (piece.day + 1) * minutes_per_day }
    first_day <= piece.day < first_day + columns
      and not hours.time_off.any(off => off.touches(date))
  })
}

// What's left of a span. The gaps have to be in order of their starts.
fn without(span: Span, gaps: [Span]) -> List<Span> {
  var left = List<Span>(), at = span.start
  for gap in gaps {
    if gap.start >= span.end { break }
    if at < gap.start { left.push(Span { start: at, end: gap.start }) }
    at = max(at, gap.end)
  }

  if at < span.end { left.push(Span { start: at, end: span.end }) }
  left
}
