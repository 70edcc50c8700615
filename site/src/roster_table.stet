// A pair's roster, with a row for each day.
import fields
import extra/data_table
import widgets/toasts
import ../../share/calendar { Calendar }
import ../../src/rosters { Roster }
import ../../src/shifts_off
import ./release_button { ReleaseButton }
import ./roster_marks { mark_on }
import ./tones { Tone }
import ./shift_columns { Day, When, day_at, when_of }

data RosterRow { day: Day, when: When, who: Text, tone: Tone, can_swap: Bool }

RosterRow is fields.Fields

fn roster_rows(calendar: Calendar, roster: Roster, first_day: Int) -> List<RosterRow> {
  var rows = List<RosterRow>()
  for i in first_day..min(calendar.shifts.size, roster.days.size) {
    (shift, day) = (calendar.shifts[i], roster.days[i])
    mark = mark_on(roster, i)
    rows.push(RosterRow {
      day: day_at(i),
      when: when_of(shift),
      who: mark.note,
      tone: mark.tone,
      can_swap: i >= calendar.begun and day.first_can and day.second_can,
    })
  }

  rows
}

pub view RosterTable(id: Text, calendar: Calendar, roster: Roster) {
  var shows_past = calendar.days_left() == 0
  live columns = shift_columns.with_day_and_when([
    data_table.column("who", "Taken by", filter: true),
    data_table.actions_column("Swap, take off or release", width: 208),
  ])
  live rows = roster_rows(calendar, roster, if @shows_past { 0 } else { calendar.begun })
  live table = data_table.table(@rows, row => "{row.day.index}", @columns)

  <data_table.DataTable table={@table} label="Roster" class="roster">
    view filters() {
      if calendar.begun > 0 {
        <label><input type="checkbox" checked={edit @shows_past}/>"Show past days"</label>
      }
    }
    view cell(row, field) {
      match field {
        "day.number" => "Day {row.day.number}"
        "who" => <span><i class="swatch tone-{row.tone.name}"></i>{row.who}</span>
        "actions" => if row.day.index >= calendar.begun {
          if row.tone is :mine {
            <TakeOffButton id={id} roster={roster} day={row.day.index}/>
          } else if roster.stand_ins.get(row.day.index) is some(some(it)) {
            <ReleaseButton id={id} stand_in_id={it.id} day={row.day.index}/>
          }

          // This is last, so that taking a day doesn't put Take off under the pointer.
          if row.can_swap {
            <SwapButton id={id} partner_id={roster.partner_id} row={row}/>
          }
        }
        else => "{@table.cell_text(row, field)}"
      }
    }
  </data_table.DataTable>
}

view SwapButton(id: Text, partner_id: Text, row: RosterRow) {
  live to_me = row.tone is :theirs
  live verb = if @to_me { "Take" } else { "Hand over" }

  <button
    class="small"
    aria-label="{@verb} day {row.day.number}"
    on.click={await Server.rosters.assign(id, partner_id, row.day.index, @to_me)}
  >
    {@verb}
  </button>
}

view TakeOffButton(id: Text, roster: Roster, day: Size) {
  <button
    class="small"
    aria-label="Take off day {day + 1}"
    on.click={await take_off(id, roster, day)}
  >
    "Take off"
  </button>
}

fn take_off(id: Text, roster: Roster, day: Size) {
  detail: Text = if roster.days[day].second_can {
    "{roster.partner_name} can work it, so it's theirs now."
  } else {
    "You can cancel that under My hours."
  }

  await Server.shifts_off.take_off(id, day, roster.shifts[day])
  toasts.show("You have day {day + 1} off. {detail}", kind: :success)
}
