// A campaign's first screen, which shows when each shift is.
import fields
import extra/data_table
import ../../share/calendar { Calendar }
import ../../src/campaigns
import ../../src/entries
import ./campaign_layout { CampaignLayout, JoinPrompt }
import ./drift_chart { DriftChart }
import ./fit_chart { FitChart, fit_mark }
import ./shift_columns { Day, When, day_at, when_of }
import ./words

view ShiftsScreen(id: Text) at "/campaigns/{id}" in CampaignLayout {
  live shown = await Server.campaigns.one(id)
  live fit = await Server.entries.my_fit(id)
  live calendar = @fit?.calendar else @shown.calendar

  if @fit is none and @calendar.days_left() > 0 {
    <JoinPrompt id={id}/>
  }
  <div class="card stack">
    if @fit is some(fit) {
      <FitChart fit={fit}/>
    } else {
      <header class="row">
        <h2>"How the shift drifts"</h2>
        <span class="muted">{words.zone_time(@calendar.zone)}</span>
      </header>
      <DriftChart calendar={@calendar}/>
    }
  </div>
  <ShiftTable calendar={@calendar} workable={@fit?.workable else []}/>
}

data ShiftRow { day: Day, when: When, fit: Text }

ShiftRow is fields.Fields

fn shift_rows(calendar: Calendar, workable: [Bool]) -> List<ShiftRow> {
  List.filled_by(calendar.shifts.size, day => ShiftRow {
    day: day_at(day),
    when: when_of(calendar.shifts[day]),
    fit: if day < calendar.begun { "Passed" } else { fit_mark(workable.get(day) == true).note },
  })
}

// `workable` is empty for someone who hasn't joined.
view ShiftTable(calendar: Calendar, workable: [Bool]) {
  live columns = shift_columns.with_day_and_when(
    if workable.is_empty() { [] } else { [data_table.column("fit", "Fit", filter: true)] },
    day_width: 80,
  )
  live rows = shift_rows(calendar, workable)
  live table = data_table.table(@rows, row => "{row.day.index}", @columns)

  <data_table.DataTable table={@table} label="Shifts" cards={false}/>
}
