// What a visitor sees: the idea of the app, and a form to sign in.
import ../../share/calendar { Calendar }
import ../../share/clock { LocalShift, Span, minute_of_day, minutes_per_day }
import ./drift_chart { DriftChart, Mark }
import ./sign_in { SignInForm }
import ./tones { Legend }

// A six-hour shift that goes once round the clock.
const example = Calendar {
  zone: "UTC",
  begun: 0,
  shifts: List.filled_by(36, day => {
    start = 6 * 60 + day * (minutes_per_day + 40)
    LocalShift { spans: [Span { start, end: start + 6 * 60 }] }
  }),
}

fn example_mark(shift: LocalShift) -> Mark {
  Mark { tone: if 6 * 60 <= minute_of_day(shift.start()) < 18 * 60 { :mine } else { :theirs } }
}

pub view Welcome() {
  <main class="welcome">
    <div class="stack">
      <h1>"Mars Time Seat Sharing"</h1>
      <p class="muted">
        "A rover's planning shift starts about forty minutes later every day. Find a partner whose hours fill in around yours, and share the seat."
      </p>
      <div class="stack wide-only">
        <DriftChart calendar={example} marks={example.shifts.map(example_mark)}/>
        <Legend keys={[(:mine, "Your days"), (:theirs, "Your partner's days")]}/>
      </div>
    </div>
    <SignInForm/>
  </main>
}
