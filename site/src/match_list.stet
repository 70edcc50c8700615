// A planner's possible partners, with the best first.
import avatar { Avatar }
import ../../src/entries { Fit }
import ../../src/matches { Match }
import ./day_strip { DayStrip }
import ./drift_chart { Mark }
import ./fit_chart { days_alone }
import ./match_buttons { MatchButtons }
import ./tones { Legend }
import ./words

pub view MatchList(id: Text, fit: Fit, ranked: [Match]) {
  <header>
    <hgroup>
      <h2>"Who could share your seat"</h2>
      <p>
        "Alone, you can work {days_alone(fit)} of the {words.days(fit.calendar.days_left())} to come."
      </p>
    </hgroup>
    <Legend
      keys={[
        (:mine, "Only you"), (:both, "Either of you"), (:theirs, "Only them"), (:open, "Neither"),
      ]}
    />
  </header>
  if ranked.is_empty() {
    <p class="empty">
      "Nobody else of your specialty needs a partner yet. They'll appear here as they join."
    </p>
  }
  <ol class="matches">
    for found in ranked key found.offer.planner_id {
      place = 1 + ranked.count(other => other.offer.days_together > found.offer.days_together)
      <MatchRow id={id} fit={fit} found={found} place={place}/>
    }
  </ol>
}

view MatchRow(id: Text, fit: Fit, found: Match, place: Int) {
  live together = found.offer.days_together
  live marks = List.filled_by(
    found.workable.size,
    day => mark_for(fit.workable.get(day) == true, found.workable[day]),
  )

  <li class="card" class.prompt={found.standing is :they_asked}>
    <span class="place">{place}</span>
    <Avatar name={found.name}/>
    <div class="who">
      <div class="row">
        <h3>{found.name}</h3>
        if found.standing is :they_asked { <span class="badge primary">"Asked you"</span> }
      </div>
      <small class="muted">
        "Adds {words.days(@together - days_alone(fit))} · {found.days_shared} you could swap · {fit.calendar.days_left() - @together} left open"
      </small>
    </div>
    <p class="score"><strong>{@together}</strong>" of {words.days(fit.calendar.days_left())}"</p>
    <div class="row actions"><MatchButtons id={id} found={found}/></div>
    <div class="days">
      <DayStrip
        calendar={fit.calendar}
        marks={@marks}
        label="The days that you and {found.name} could work"
      />
    </div>
  </li>
}

table mark_for(i_can: Bool, they_can: Bool) -> Mark {
  true  | true  => Mark { tone: :both, note: "Either of you" }
  true  | false => Mark { tone: :mine, note: "Only you" }
  false | true  => Mark { tone: :theirs, note: "Only them" }
  false | false => Mark { tone: :open, note: "Neither of you" }
}
