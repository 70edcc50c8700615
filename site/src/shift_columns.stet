// The Day, Date and Shift columns, which the tables of shifts begin with. A row has the fields
// `day: Day` and `when: When` for them.
import fields
import extra/data_table { Column, Width }
import ../../share/clock { LocalShift }
import ./words

// `index` counts from 0, as the server does. People see, sort and search by `number`.
pub data Day { index: Size, number: Int }

pub Day is fields.Fields

pub fn day_at(index: Size) -> Day { Day { index, number: index + 1 } }

pub data When { date: Text, times: Text }

pub When is fields.Fields

pub fn when_of(shift: LocalShift) -> When {
  When { date: words.shift_date(shift), times: words.shift_times(shift) }
}

// Date and Shift, and then the table's own columns.
pub fn with_when(own: [Column]) -> List<Column> {
  [
    data_table.column("when.date", "Date", sortable: false),
    data_table.column("when.times", "Shift", sortable: false),
  ] + own
}

// The same, after Day.
pub fn with_day_and_when(own: [Column], day_width: Width = 96) -> List<Column> {
  [data_table.column("day.number", "Day", width: day_width)] + with_when(own)
}
