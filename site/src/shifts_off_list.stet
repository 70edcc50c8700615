// A planner's shifts off that haven't begun, each of which they can cancel.
import fields
import extra/data_table
import widgets/toasts
import ../../src/shifts { Shift }
import ../../src/shifts_off { ShiftOff }
import ./shift_columns { When, when_of }
import ./words

data OffRow { when: When, shift: Shift }

OffRow is fields.Fields

pub view ShiftsOffList(id: Text, listed: [ShiftOff], zone: Str) {
  live columns = shift_columns.with_when([data_table.actions_column("Cancel", width: 128)])
  live rows = listed.map(it => OffRow { when: when_of(it.local), shift: it.shift })
  live table = data_table.table(@rows, row => "{row.shift.starts}", @columns)

  <div class="card stack shifts-off">
    <hgroup>
      <h2>"Shifts off"</h2>
      <p>
        if listed.is_empty() {
          "You have none to come. To take one, press Take off beside a day on your roster."
        } else {
          "Times are in {words.zone_time(zone)}. If canceling one gives you back a day, any stand-in for it is released."
        }
      </p>
    </hgroup>
    if not listed.is_empty() {
      <data_table.Table table={@table} label="Shifts off">
        view cell(row, field) {
          if field == "actions" {
            <button
              class="small"
              aria-label="Cancel {row.when.date}, {row.when.times}"
              on.click={await cancel(id, row.shift)}
            >
              "Cancel"
            </button>
          } else {
            "{@table.cell_text(row, field)}"
          }
        }
      </data_table.Table>
      <data_table.Footer table={@table} label="Pages of shifts off"/>
    }
  </div>
}

fn cancel(id: Text, shift: Shift) {
  await Server.shifts_off.cancel(id, shift)
  toasts.show("That shift off is canceled.", kind: :success)
}
