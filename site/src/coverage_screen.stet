// Shows a team lead which days each specialty has covered, and by whom.
import widgets/dialog
import widgets/tabs
import ../../share/calendar { Calendar }
import ../../share/day_lists { day_list }
import ../../src/account { Named }
import ../../src/campaigns
import ../../src/coverage { Cover, Pair, Unpaired, Worked }
import ./campaign_layout { CampaignLayout }
import ./day_strip { DayStrip }
import ./drift_chart { Mark }
import ./open_days { OpenDays }
import ./roster_marks { taker_mark }
import ./tones { Legend }
import ./words

view CoverageScreen(
  id: Text,
  edit specialty: Text = "",
) at "/campaigns/{id}/coverage" in CampaignLayout {
  live shown = await Server.campaigns.one(id)
  live covers = await Server.coverage.by_specialty(id)
  live calendar = @shown.calendar

  <div class="card stack overview">
    <header class="row">
      <h2>"Days that are covered"</h2>
      <Legend keys={[(:covered, "Covered"), (:open, "Open")]}/>
    </header>
    for cover in @covers { <CoverLine calendar={@calendar} cover={cover}/> }
    <small class="muted">
      "Counts are of the days to come. Dates are in {words.zone_time(@calendar.zone)}."
    </small>
  </div>

  chosen =
    @covers.get(@covers.find_where(cover => cover.specialty == @specialty) else 0) else return

  <tabs.Tabs
    id="specialties"
    aria-label="Specialties"
    items={@covers.map(cover => cover.specialty)}
    selected={chosen.specialty}
    on.select={@specialty = value}
  >
    view label(name) { {name} }
  </tabs.Tabs>
  <tabs.Panel id="specialties" class="stack">
    <Planners id={id} calendar={@calendar} cover={chosen}/>
  </tabs.Panel>
}

view CoverLine(calendar: Calendar, cover: Cover) {
  live count = calendar.count_to_come(cover.covered, true)
  live marks = cover.covered.map(is_covered => if is_covered {
    Mark { tone: :covered, note: "Covered" }
  } else {
    Mark { tone: :open, note: "Open" }
  })

  <div class="line">
    <div>
      <strong>{cover.specialty}</strong>
      <small>"{@count} of {words.days(calendar.days_left())}"</small>
    </div>
    <div class="days">
      <DayStrip
        calendar={calendar}
        marks={@marks}
        label="The days that {cover.specialty} has covered"
      />
    </div>
  </div>
}

view Planners(id: Text, calendar: Calendar, cover: Cover) {
  <OpenDays calendar={calendar} is_open={cover.covered.map(is_covered => not is_covered)}/>
  <div class="card stack pairs">
    <h2>"Pairs"</h2>
    if cover.pairs.is_empty() {
      <p class="muted">
        if cover.worked.is_empty() { "No pair has formed yet." } else { "There's no pair now." }
      </p>
    }
    for pair in cover.pairs key (pair.first.id, pair.second.id) {
      <PairLine id={id} calendar={calendar} pair={pair}/>
    }
  </div>
  if not cover.worked.is_empty() {
    <div class="card stack worked">
      <h2>"Worked in earlier partnerships"</h2>
      for worked in cover.worked key worked.planner.id {
        <WorkedLine calendar={calendar} worked={worked}/>
      }
    </div>
  }
  <div class="card stack unpaired">
    <h2>"Looking for a partner"</h2>
    if cover.unpaired.is_empty() { <p class="muted">"Nobody is looking."</p> }
    for alone in cover.unpaired key alone.planner.id {
      <UnpairedLine id={id} calendar={calendar} alone={alone}/>
    }
  </div>
}

view PairLine(id: Text, calendar: Calendar, pair: Pair) {
  live names = "{pair.first.name} and {pair.second.name}"
  live marks = List.filled_by(pair.takers.size, day => {
    taker_mark(pair.takers[day], pair.stand_ins[day], pair.first.name, pair.second.name)
  })

  fn split() {
    if await dialog.confirm(
      "Split {@names}?",
      detail: "Their days to come will be released, as will any stand-in's. Each shift that has begun stays with whoever took it.",
      accept: "Split them",
      is_destructive: true,
    ) {
      await Server.coverage.split_pair(id, pair.first.id, pair.second.id)
    }
  }

  <div class="line">
    <div>
      <p>
        <i class="swatch tone-mine"></i>
        "{pair.first.name} · {words.days(calendar.count_to_come(pair.takers, :first))}"
      </p>
      <p>
        <i class="swatch tone-theirs"></i>
        "{pair.second.name} · {words.days(calendar.count_to_come(pair.takers, :second))}"
      </p>
      for stand_in in stand_ins_of(pair) key stand_in.id {
        <p>
          <i class="swatch tone-stand_in"></i>
          "{stand_in.name} stands in"
          <small>{day_list(pair.stand_ins.map(it => it?.id == stand_in.id))}</small>
        </p>
      }
    </div>
    <div class="days">
      <DayStrip calendar={calendar} marks={@marks} label="The roster of {@names}"/>
    </div>
    if calendar.days_left() > 0 {
      <button class="ghost small" aria-label="Split {@names}" on.click={await split()}>
        "Split"
      </button>
    }
  </div>
}

// In the order of their first days.
fn stand_ins_of(pair: Pair) -> List<Named> {
  var found = List<Named>()
  for day in pair.stand_ins {
    if day is some(stand_in) and not found.has(stand_in) { found.push(stand_in) }
  }

  found
}

view UnpairedLine(id: Text, calendar: Calendar, alone: Unpaired) {
  live name = alone.planner.name
  live marks = alone.workable.map(can => if can {
    Mark { note: "Could work it" }
  } else {
    Mark { tone: :open, note: "Can't work it" }
  })

  fn remove() {
    if await dialog.confirm(
      "Take {@name} out of this campaign?",
      detail: "Their hours for it will be deleted, and any days to come as a stand-in released.",
      accept: "Take them out",
      is_destructive: true,
    ) {
      await Server.coverage.remove_planner(id, alone.planner.id)
    }
  }

  <div class="line">
    <div>
      <p>{@name}</p>
      <small>"Could work {words.days(calendar.count_to_come(alone.workable, true))}"</small>
    </div>
    <div class="days">
      <DayStrip calendar={calendar} marks={@marks} label="The days that {@name} could work"/>
    </div>
    if calendar.days_left() > 0 {
      <button class="ghost small" aria-label="Remove {@name}" on.click={await remove()}>
        "Remove"
      </button>
    }
  </div>
}

view WorkedLine(calendar: Calendar, worked: Worked) {
  live name = worked.planner.name
  live marks = worked.days.map(has_worked => if has_worked {
    Mark { tone: :covered, note: worked.planner.name }
  } else {
    Mark { tone: :open }
  })

  <div class="line">
    <div>
      <p>{@name}</p>
      <small>{day_list(worked.days)}</small>
    </div>
    <div class="days">
      <DayStrip calendar={calendar} marks={@marks} label="The days that {@name} worked"/>
    </div>
  </div>
}
