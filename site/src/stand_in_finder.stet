// Who qualifies for each of a pair's open days, and asking them to stand in.
import fields
import extra/data_table
import ../../share/calendar { Calendar }
import ../../src/rosters { Roster }
import ../../src/stand_ins { Colleague }
import ./roster_marks { open_days_of }
import ./shift_columns { Day, When, day_at, when_of }
import ./words

data OpenRow { day: Day, when: When, who: Text }

OpenRow is fields.Fields

fn open_rows(calendar: Calendar, roster: Roster, colleagues: [Colleague]) -> List<OpenRow> {
  is_open = open_days_of(roster)
  var rows = List<OpenRow>()
  for day in calendar.begun..min(calendar.shifts.size, is_open.size) {
    if not is_open[day] { continue }
    names = colleagues
      .filter(it => it.days.has(day))
      .map(it => "{it.planner.name}{if it.asked.has(day) { " (asked)" } else { "" }}")
    rows.push(OpenRow {
      day: day_at(day),
      when: when_of(calendar.shifts[day]),
      who: if names.is_empty() { "Nobody" } else { names.join(", ") },
    })
  }

  rows
}

pub view StandInFinder(id: Text, calendar: Calendar, roster: Roster, colleagues: [Colleague]) {
  live columns = shift_columns.with_day_and_when([
    data_table.column("who", "Could stand in", sortable: false, cell_class: "wrap"),
  ])
  live rows = open_rows(calendar, roster, colleagues)
  live table = data_table.table(@rows, row => "{row.day.index}", @columns, selectable: true)
  live ticked = @table.selected_rows().map(row => row.day.index)

  if @rows.is_empty() { return }

  <div class="card stack finder">
    <hgroup>
      <h2>"Find a stand-in"</h2>
      <p>
        if colleagues.is_empty() {
          "No colleague of your specialty is free on your open days."
        } else {
          "Tick open days, and choose whom to ask. The first to accept a day gets it."
        }
      </p>
    </hgroup>
    if not colleagues.is_empty() {
      <data_table.Table table={@table} label="Open days" style.max-height="22rem">
        view cell(row, field) {
          if field == "day.number" {
            "Day {row.day.number}"
          } else {
            "{@table.cell_text(row, field)}"
          }
        }
      </data_table.Table>
      <data_table.Footer table={@table} label="Pages of open days"/>
      <div class="row">
        for colleague in colleagues key colleague.planner.id {
          <AskButtons
            id={id}
            partner_id={roster.partner_id}
            colleague={colleague}
            ticked={@ticked}
          />
        }
      </div>
    }
  </div>
}

// Each button is for those of the ticked days that it applies to.
view AskButtons(id: Text, partner_id: Text, colleague: Colleague, ticked: [Size]) {
  live planner = colleague.planner
  live waiting = colleague.asked.filter(day => ticked.has(day))
  live unasked = colleague.days.filter(day => ticked.has(day) and not colleague.asked.has(day))

  if not @unasked.is_empty() {
    <button on.click={await Server.stand_ins.ask(id, partner_id, @planner.id, @unasked)}>
      "Ask {@planner.name} for {words.days(@unasked.size)}"
    </button>
  }
  if not @waiting.is_empty() {
    <button
      class="ghost"
      on.click={await Server.stand_ins.withdraw(id, partner_id, @planner.id, @waiting)}
    >
      "Withdraw {words.days(@waiting.size)} from {@planner.name}"
    </button>
  }
}
