// What an agreed pair sees: who takes each day, and which days are open.
import widgets/dialog
import ../../share/calendar { Calendar }
import ../../src/entries { Fit }
import ../../src/partnerships
import ../../src/rosters { Roster }
import ../../src/sharing { Taker }
import ./drift_chart { DriftChart, Mark }
import ./roster_table { RosterTable }
import ./tones { Legend }
import ./words

pub view RosterView(id: Text, fit: Fit, roster: Roster) {
  live marks = roster.days.map(day => taker_mark(day.taker, "You", roster.partner_name))

  <header>
    <h2>"You share a seat with {roster.partner_name}"</h2>
    <div class="row">
      <button class="ghost danger" on.click={await end(id, roster)}>"End partnership"</button>
    </div>
  </header>
  <Totals calendar={fit.calendar} roster={roster}/>
  <div class="card stack">
    <header class="row">
      <Legend
        keys={[
          (:mine, "You"),
          (:theirs, roster.partner_name),
          (:open, "Open"),
          (:free, "Your hours"),
        ]}
      />
      <span class="muted">{words.zone_time(fit.calendar.zone)}</span>
    </header>
    <DriftChart calendar={fit.calendar} marks={@marks} hours={copy fit.hours}/>
  </div>
  <RosterTable calendar={fit.calendar} roster={roster}/>
}

view Totals(calendar: Calendar, roster: Roster) {
  live to_come = roster.days[min(calendar.begun, roster.days.size)..].map(day => day.taker)

  <dl class="stats">
    <div><dt>"Days to come"</dt><dd>{@to_come.size}</dd></div>
    <div><dt>"You take"</dt><dd>{@to_come.count(taker => taker is :first)}</dd></div>
    <div>
      <dt>"{roster.partner_name} takes"</dt><dd>{@to_come.count(taker => taker is :second)}</dd>
    </div>
    <div><dt>"Still open"</dt><dd>{@to_come.count(taker => taker is :nobody)}</dd></div>
  </dl>
}

pub fn taker_mark(taker: Taker, first_name: Str, second_name: Str) -> Mark {
  match taker {
    :first => Mark { tone: :mine, note: first_name }
    :second => Mark { tone: :theirs, note: second_name }
    :nobody => Mark { tone: :open, note: "Open" }
  }
}

fn end(id: Text, roster: Roster) {
  question = "End your partnership with {roster.partner_name}?"
  detail = "Your roster will be deleted, and you can each look for another partner."
  if await dialog.confirm(question, detail: detail, accept: "End it", is_destructive: true) {
    await Server.partnerships.end(id, roster.partner_id)
  }
}
