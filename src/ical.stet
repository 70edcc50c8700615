// Writes an iCalendar file (RFC 5545), which calendar apps can import.
import zone

pub data CalendarEvent { id: Text, title: Text, starts: Moment, ends: Moment }

const max_line_bytes = 75

pub fn write(events: [CalendarEvent], now: Moment) -> Text {
  var lines: List<Text> = ["BEGIN:VCALENDAR", "VERSION:2.0", "PRODID:-//Mars Time Seat Sharing//EN"]
  for event in events {
    lines.append([
      "BEGIN:VEVENT",
      "UID:{escaped(event.id)}",
      "DTSTAMP:{stamp(now)}",
      "DTSTART:{stamp(event.starts)}",
      "DTEND:{stamp(event.ends)}",
      "SUMMARY:{escaped(event.title)}",
      "END:VEVENT",
    ])
  }

  lines.push("END:VCALENDAR")
  lines.map(line => folded(line)).join("")
}

fn stamp(moment: Moment) -> Text { zone.format("%Y%m%dT%H%M%SZ", moment) }

fn escaped(text: Str) -> Text {
  text
    .replace(`\`, `\\`)
    .replace(";", `\;`)
    .replace(",", `\,`)
    .replace("\r", "")
    .replace("\n", `\n`)
}

// A long line goes on in the next, after a space.
fn folded(line: Str) -> Text {
  var done = "", rest = Text(line)
  while rest.size > max_line_bytes {
    start = Text(rest.first_bytes(max_line_bytes))
    done.add("{start}\r\n")
    rest = " {rest.strip_prefix(start) else never}"
  }

  "{done}{rest}\r\n"
}

expect escaped("a,b;c\\\r\nd") == `a\,b\;c\\\nd`
expect folded("é".repeat(40)) == "{"é".repeat(37)}\r\n ééé\r\n"
