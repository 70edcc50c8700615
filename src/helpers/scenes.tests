// Passing time in a scene, and reading its refusals, its mail and its drawings.
import calls { CallError }
import test_tabs { BrowserTab, css }
import server/scenarios { Checkpoint, checkpoint, last_as_reply, wait }
import ./samples { at, date }

// Waits until this time on this day of March 2027, in UTC.
pub fn wait_until(day: Int, time: Str) {
  moment = date("2027-03-{day.zero_pad(2)}").at(at(time))
  wait(Duration.from_ms(moment.ms() - checkpoint().at))
}

pub type Refusal = invalid | invalid_or_forbidden | saying(Text)

// Whether the server takes these calls. Any refusal but the one that's allowed fails the test.
pub fn succeeds(attempt: fn() fails CallError, allowed: Refusal = :invalid_or_forbidden) -> Bool {
  attempt() catch e {
    match allowed {
      :invalid => { expect e.kind is :invalid }
      :invalid_or_forbidden => { expect e.kind is :invalid | :forbidden }
      :saying(message) => { expect e.message == message }
    }

    return false
  }

  true
}

// How many mails someone has had, and the first line of the latest.
pub fn mail_to(name: Str, since: Checkpoint) -> (Int, Text) {
  sent = since.outgoing_calls("MAIL {name}@example.com")
  if sent.is_empty() { (0, "") } else { (sent.size, last_as_reply(sent).body.lines()[0]) }
}

// The subject of each mail that someone has had, and the screen that it links to.
pub fn subjects_for(name: Str, since: Checkpoint) -> List<(Text, Text)> {
  since.outgoing_calls("MAIL {name}@example.com").map(mail => {
    link = mail.body.trim().lines().last() else panic("the mail is empty")
    (mail.header("subject"), Text(link.cut_last('/').1 else ""))
  })
}

// The sentences of the one mail that someone has had, or none if they've had no mail.
pub fn news_for(name: Str, since: Checkpoint) -> List<Text> {
  sent = since.outgoing_calls("MAIL {name}@example.com")
  if sent.is_empty() { return [] }
  expect sent.size == 1
  last_as_reply(sent).body.lines().filter_map(line => line.cut_text(": ").1.map(it => Text(it)))
}

// The tone of each of the marks that `selector` finds in a drawing.
pub fn tones(tab: BrowserTab, selector: Str) -> Text {
  found = List.filled_by(tab.count(css(selector)), i => {
    classes = tab.attribute(css("{selector}:nth-of-type({i + 1})"), "class") else ""
    classes.split(' ').list().filter_map(name => name.strip_prefix("tone-")).join("")
  })

  found.join(" ")
}
