// What an agreed pair sees: who takes each day, and which days are open.
import icons { Icon }
import widgets/dialog
import widgets/toasts
import ../../share/calendar { Calendar }
import ../../src/entries { Fit }
import ../../src/partnerships
import ../../src/rosters { Roster }
import ../../src/stand_ins { Colleague }
import ./download_button { DownloadButton }
import ./drift_chart { DriftChart }
import ./open_days { OpenDays }
import ./roster_marks { mark_on, open_days_of }
import ./roster_table { RosterTable }
import ./stand_in_finder { StandInFinder }
import ./tones { Legend }
import ./words

pub view RosterView(id: Text, fit: Fit, roster: Roster, colleagues: [Colleague]) {
  live marks = List.filled_by(roster.days.size, day => mark_on(roster, day))

  <header>
    <h2>"You share a seat with {roster.partner_name}"</h2>
    <div class="row">
      if fit.calendar.days_left() > 0 {
        <DownloadButton id={id}/>
        <button class="ghost" on.click={await even_out(id, roster)}>
          <Icon name={icons.scale}/>"Even out"
        </button>
        <button class="ghost danger" on.click={await end(id, roster)}>"End partnership"</button>
      }
    </div>
  </header>
  <Totals calendar={fit.calendar} roster={roster}/>
  <div class="card stack">
    <header class="row">
      <Legend
        keys={[
          (:mine, "You"),
          (:theirs, roster.partner_name),
          (:stand_in, "Stand-in"),
          (:open, "Open"),
          (:free, "Your hours"),
        ]}
      />
      <span class="muted">{words.zone_time(fit.calendar.zone)}</span>
    </header>
    <DriftChart
      calendar={fit.calendar}
      marks={@marks}
      hours={copy fit.hours}
      shifts_off={fit.shifts_off}
    />
    <OpenDays calendar={fit.calendar} is_open={open_days_of(roster)}/>
  </div>
  <StandInFinder id={id} calendar={fit.calendar} roster={roster} colleagues={colleagues}/>
  <RosterTable id={id} calendar={fit.calendar} roster={roster}/>
}

view Totals(calendar: Calendar, roster: Roster) {
  live takers = roster.days.map(day => day.taker)
  live stood_in = calendar.count_to_come(roster.stand_ins.map(it => it is not none), true)

  <dl class="stats">
    <div><dt>"Days to come"</dt><dd>{calendar.days_left()}</dd></div>
    <div><dt>"You take"</dt><dd>{calendar.count_to_come(@takers, :first)}</dd></div>
    <div>
      <dt>"{roster.partner_name} takes"</dt><dd>{calendar.count_to_come(@takers, :second)}</dd>
    </div>
    if @stood_in > 0 { <div><dt>"Stand-ins take"</dt><dd>{@stood_in}</dd></div> }
    <div><dt>"Still open"</dt><dd>{calendar.count_to_come(open_days_of(roster), true)}</dd></div>
  </dl>
}

fn even_out(id: Text, roster: Roster) {
  detail = "The days that you can both work will be shared out again, which undoes your swaps."
  if await dialog.confirm("Even out your totals?", detail: detail, accept: "Share them out") {
    await Server.rosters.even_out(id, roster.partner_id)
    toasts.show(
      "Counting the days already worked on this roster, your totals are as even as your hours allow.",
      kind: :success,
    )
  }
}

fn end(id: Text, roster: Roster) {
  question = "End your partnership with {roster.partner_name}?"
  detail = "Your days to come will be released, as will any stand-in's, and you can each look for another partner. Each shift that has begun stays with whoever took it."
  if await dialog.confirm(question, detail: detail, accept: "End it", is_destructive: true) {
    await Server.partnerships.end(id, roster.partner_id)
  }
}
