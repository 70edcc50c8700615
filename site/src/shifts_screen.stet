// A campaign's first screen, which shows when each shift is.
import fields
import extra/data_table
import ../../share/calendar { Calendar }
import ../../src/campaigns
import ../../src/entries
import ./campaign_layout { CampaignLayout, JoinPrompt }
import ./drift_chart { DriftChart }
import ./fit_chart { FitChart, fit_mark }
import ./words

view ShiftsScreen(id: Text) at "/campaigns/{id}" in CampaignLayout {
  live shown = await Server.campaigns.one(id)
  live fit = await Server.entries.my_fit(id)
  live calendar = @fit?.calendar else @shown.calendar

  if @fit is none and @calendar.days_left() > 0 {
    <JoinPrompt id={id}/>
  }
  <div class="card stack">
    if @fit is some(fit) {
      <FitChart fit={fit}/>
    } else {
      <header class="row">
        <h2>"How the shift drifts"</h2>
        <span class="muted">{words.zone_time(@calendar.zone)}</span>
      </header>
      <DriftChart calendar={@calendar}/>
    }
  </div>
  <ShiftTable calendar={@calendar} workable={@fit?.workable else []}/>
}

data ShiftRow { day: Int, date: Text, times: Text, fit: Text }

ShiftRow is fields.Fields

fn shift_rows(calendar: Calendar, workable: [Bool]) -> List<ShiftRow> {
  List.filled_by(calendar.shifts.size, day => ShiftRow {
    day: day + 1,
    date: words.shift_date(calendar.shifts[day]),
    times: words.shift_times(calendar.shifts[day]),
    fit: if day < calendar.begun { "Passed" } else { fit_mark(workable.get(day) == true).note },
  })
}

// `workable` is empty for someone who hasn't joined.
view ShiftTable(calendar: Calendar, workable: [Bool]) {
  live columns = [
    data_table.column("day", "Day", width: 80),
    data_table.column("date", "Date", sortable: false),
    data_table.column("times", "Shift", sortable: false),
    data_table.column("fit", "Fit", filter: true),
  ].filter(column => column.field != "fit" or not workable.is_empty())
  live table = data_table.table(shift_rows(calendar, workable), row => "{row.day}", @columns)

  <data_table.DataTable table={@table} label="Shifts" cards={false}/>
}
