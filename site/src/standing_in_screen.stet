// Where a colleague answers requests to stand in, and sees the days that they've accepted.
import fields
import extra/data_table
import ../../src/agenda { Duty }
import ../../src/campaigns
import ../../src/entries
import ../../src/stand_ins { AskedDay, Waiting }
import ./campaign_layout { CampaignLayout, JoinPrompt }
import ./download_button { DownloadButton }
import ./release_button { ReleaseButton }
import ./shift_columns { Day, When, day_at, when_of }
import ./words

view StandingInScreen(id: Text) at "/campaigns/{id}/standing-in" in CampaignLayout {
  live shown = await Server.campaigns.one(id)
  live entry = await Server.entries.mine(id)
  live waiting = await Server.stand_ins.waiting(id)
  live duties = await Server.agenda.mine()
  live accepted = @duties.filter(duty => duty.campaign_id == id and duty.is_stand_in)

  if @entry is some(entry) and not (@waiting.is_empty() and @accepted.is_empty()) {
    zone = words.zone_time(entry.hours.zone)
    if not @waiting.is_empty() { <Requests id={id} waiting={@waiting} zone={zone}/> }
    if not @accepted.is_empty() {
      <Accepted id={id} duties={@accepted} begun={@shown.calendar.begun} zone={zone}/>
    }
  } else if @shown.calendar.days_left() == 0 {
    <p class="empty">"This campaign has finished."</p>
  } else if @entry is none {
    <JoinPrompt id={id}/>
  } else {
    <p class="empty">"When a pair asks you to stand in on their open days, you'll see it here."</p>
  }
}

data RequestRow { day: Day, when: When, who: Text, asked: AskedDay }

RequestRow is fields.Fields

view Requests(id: Text, waiting: [Waiting], zone: Str) {
  live columns = shift_columns.with_day_and_when([data_table.column("who", "Asked by")])
  live rows = waiting.map(it => RequestRow {
    day: day_at(it.asked.day),
    when: when_of(it.local),
    who: it.asker_name,
    asked: it.asked,
  })

  live table = data_table.table(@rows, row => id_of(row.asked), @columns, selectable: true)
  live ticked = @table.selected_rows().map(row => row.asked)
  live count = if @ticked.is_empty() { "" } else { " {words.days(@ticked.size)}" }

  <div class="card stack requests">
    <hgroup>
      <h2>"You've been asked to stand in"</h2>
      <p>"Tick the days that you want to answer. Times are in {zone}."</p>
    </hgroup>
    <data_table.Table table={@table} label="Requests">
      view cell(row, field) {
        if field == "day.number" {
          "Day {row.day.number}"
        } else {
          "{@table.cell_text(row, field)}"
        }
      }
    </data_table.Table>
    <data_table.Footer table={@table} label="Pages of requests"/>
    <div class="row">
      <button
        class="primary"
        disabled={@ticked.is_empty()}
        on.click={
          await Server.stand_ins.accept(id, @ticked)
          @table.clear_selection()
        }
      >
        "Accept{@count}"
      </button>
      <button
        disabled={@ticked.is_empty()}
        on.click={
          await Server.stand_ins.decline(id, @ticked)
          @table.clear_selection()
        }
      >
        "Decline{@count}"
      </button>
    </div>
  </div>
}

// A day that's asked again at another time isn't still ticked.
fn id_of(asked: AskedDay) -> Text {
  "{asked.asker_id}/{asked.day}/{asked.shift.starts}/{asked.shift.ends}"
}

data DayRow { day: Day, when: When, has_clash: Bool }

DayRow is fields.Fields

view Accepted(id: Text, duties: [Duty], begun: Size, zone: Str) {
  live columns = shift_columns.with_day_and_when([data_table.actions_column("Release", width: 128)])
  live rows = duties.map(duty => DayRow {
    day: day_at(duty.day),
    when: when_of(duty.local),
    has_clash: duty.has_clash,
  })

  live table = data_table.table(@rows, row => "{row.day.index}", @columns)

  <div class="card stack accepted">
    <header class="row">
      <hgroup>
        <h2>"Your days as a stand-in"</h2>
        <p>
          "Times are in {zone}. If only you can work your own pair's seat on one of these days, that comes first."
        </p>
      </hgroup>
      <DownloadButton id={id}/>
    </header>
    <data_table.Table table={@table} label="Your days as a stand-in">
      view cell(row, field) {
        match field {
          "day.number" => "Day {row.day.number}"
          "when.times" => {
            {row.when.times}
            if row.has_clash { " " <span class="badge warning">"Clash"</span> }
          }
          "actions" => if row.day.index >= begun { <ReleaseButton id={id} day={row.day.index}/> }
          else => "{@table.cell_text(row, field)}"
        }
      }
    </data_table.Table>
    <data_table.Footer table={@table} label="Pages of your days"/>
  </div>
}
