// A pair's roster, with a row for each day.
import fields
import extra/data_table
import widgets/toasts
import ../../share/calendar { Calendar }
import ../../src/rosters { Roster }
import ../../src/shifts_off
import ./release_button { ReleaseButton }
import ./roster_view { mark_on }
import ./tones { Tone }
import ./words

data RosterRow { day: Int, date: Text, times: Text, who: Text, tone: Tone, can_swap: Bool }

RosterRow is fields.Fields

fn roster_rows(calendar: Calendar, roster: Roster, first_day: Int) -> List<RosterRow> {
  var rows = List<RosterRow>()
  for i in first_day..min(calendar.shifts.size, roster.days.size) {
    (shift, day) = (calendar.shifts[i], roster.days[i])
    mark = mark_on(roster, i)
    rows.push(RosterRow {
      day: i + 1,
      date: words.shift_date(shift),
      times: words.shift_times(shift),
      who: mark.note,
      tone: mark.tone,
      can_swap: i >= calendar.begun and day.first_can and day.second_can,
    })
  }

  rows
}

pub view RosterTable(id: Text, calendar: Calendar, roster: Roster) {
  var shows_past = calendar.days_left() == 0
  live columns = [
    data_table.column("day", "Day", width: 96),
    data_table.column("date", "Date", sortable: false),
    data_table.column("times", "Shift", sortable: false),
    data_table.column("who", "Taken by", filter: true),
    data_table.actions_column("Swap, take off or release", width: 208),
  ]
  live rows = roster_rows(calendar, roster, if @shows_past { 0 } else { calendar.begun })
  live table = data_table.table(@rows, row => "{row.day}", @columns)

  <data_table.DataTable table={@table} label="Roster" class="roster">
    view filters() {
      if calendar.begun > 0 {
        <label><input type="checkbox" checked={edit @shows_past}/>"Show past days"</label>
      }
    }
    view cell(row, field) {
      match field {
        "day" => "Day {row.day}"
        "who" => <span><i class="swatch tone-{row.tone.name}"></i>{row.who}</span>
        "actions" => if row.day > calendar.begun {
          if row.tone is :mine {
            <TakeOffButton id={id} roster={roster} day={row.day - 1}/>
          } else if roster.stand_ins.get(row.day - 1) is some(some(it)) {
            <ReleaseButton id={id} stand_in_id={it.id} day={row.day - 1}/>
          }

          // This is last, so that taking a day doesn't put Take off under the pointer.
          if row.can_swap {
            <SwapButton id={id} partner_id={roster.partner_id} row={row}/>
          }
        }
        else => "{@table.cell_text(row, field)}"
      }
    }
  </data_table.DataTable>
}

view SwapButton(id: Text, partner_id: Text, row: RosterRow) {
  live to_me = row.tone is :theirs
  live verb = if @to_me { "Take" } else { "Hand over" }

  <button
    class="small"
    aria-label="{@verb} day {row.day}"
    on.click={await Server.rosters.assign(id, partner_id, row.day - 1, @to_me)}
  >
    {@verb}
  </button>
}

view TakeOffButton(id: Text, roster: Roster, day: Size) {
  <button
    class="small"
    aria-label="Take off day {day + 1}"
    on.click={await take_off(id, roster, day)}
  >
    "Take off"
  </button>
}

fn take_off(id: Text, roster: Roster, day: Size) {
  detail: Text = if roster.days[day].second_can {
    "{roster.partner_name} can work it, so it's theirs now."
  } else {
    "You can cancel that under My hours."
  }

  await Server.shifts_off.take_off(id, day, roster.shifts[day])
  toasts.show("You have day {day + 1} off. {detail}", kind: :success)
}
