import ../../src/entries { Fit }
import ./drift_chart { DriftChart, Mark }
import ./tones { Legend }
import ./words

// A campaign's shifts, drawn over a planner's own hours.
pub view FitChart(fit: Fit) {
  <header class="row">
    <h2>"You can work {days_alone(fit)} of the {words.days(fit.calendar.days_left())} to come"</h2>
    <span class="muted">{words.zone_time(fit.calendar.zone)}</span>
  </header>
  <DriftChart
    calendar={fit.calendar}
    marks={fit.workable.map(fit_mark)}
    hours={copy fit.hours}
    shifts_off={fit.shifts_off}
  />
  <Legend
    keys={[(:mine, "You can work it"), (:open, "Outside your hours"), (:free, "Your hours")]}
  />
}

pub fn days_alone(fit: Fit) -> Int { fit.calendar.count_to_come(fit.workable, true) }

pub fn fit_mark(is_workable: Bool) -> Mark {
  if is_workable {
    Mark { tone: :mine, note: "You can work it" }
  } else {
    Mark { tone: :open, note: "Outside your hours" }
  }
}
