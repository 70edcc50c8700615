// A campaign's first screen, which shows when each shift is.
import fields
import extra/data_table
import ../../share/calendar { Calendar }
import ../../src/campaigns
import ./campaign_layout { CampaignLayout }
import ./drift_chart { DriftChart }
import ./words

view ShiftsScreen(id: Text) at "/campaigns/{id}" in CampaignLayout {
  live shown = await Server.campaigns.one(id)
  live calendar = @shown.calendar

  <div class="card stack">
    <header class="row">
      <h2>"Every shift, in {words.zone_time(@calendar.zone)}"</h2>
    </header>
    <DriftChart calendar={@calendar}/>
  </div>
  <ShiftTable calendar={@calendar}/>
}

data ShiftRow { day: Int, date: Text, times: Text }

ShiftRow is fields.Fields

fn shift_rows(calendar: Calendar) -> List<ShiftRow> {
  List.filled_by(calendar.shifts.size, day => ShiftRow {
    day: day + 1,
    date: words.shift_date(calendar.shifts[day]),
    times: words.shift_times(calendar.shifts[day]),
  })
}

view ShiftTable(calendar: Calendar) {
  live columns = [
    data_table.column("day", "Day", width: 80),
    data_table.column("date", "Date", sortable: false),
    data_table.column("times", "Shift", sortable: false),
  ]
  live table = data_table.table(shift_rows(calendar), row => "{row.day}", @columns)

  <data_table.DataTable table={@table} label="Shifts" cards={false}/>
}
