// Where a planner joins a campaign, and changes their specialty or hours.
import calls
import editing { Draft }
import locale
import router
import widgets/dialog
import widgets/toasts
import ../../share/hours { Hours }
import ../../src/campaigns
import ../../src/entries { Entry }
import ../../src/shifts_off
import ./campaign_layout { CampaignLayout }
import ./fit_chart { FitChart }
import ./hours_fields { HoursFields, daytime }
import ./shifts_off_list { ShiftsOffList }

view HoursScreen(id: Text) at "/campaigns/{id}/hours" in CampaignLayout {
  live shown = await Server.campaigns.one(id)
  live entry = await Server.entries.mine(id)
  live off = await Server.shifts_off.mine(id)

  if @shown.calendar.days_left() == 0 {
    <p class="empty">"This campaign has finished, so its hours can't be changed."</p>
    if @entry is not none {
      <div class="card row">
        <p>"Your hours for it are still saved. Leave the campaign to delete them."</p>
        <button class="danger end" on.click={await leave(id)}>"Leave campaign"</button>
      </div>
    }
  } else {
    <EntryForm id={id} entry={@entry} specialties={@shown.campaign.specialties}/>
    if @entry is some(entry) {
      <ShiftsOffList id={id} listed={@off} zone={entry.hours.zone}/>
    }
  }
}

view EntryForm(id: Text, entry: Entry?, specialties: [Text]) {
  var device_zone = locale.zone_name() else "UTC"
  var draft = Draft.of(entry).preset((edit new) => {
    if entry is none {
      new.hours.set(Hours { zone: @device_zone, windows: [daytime(0)] })
    }
  })

  <div class="beside">
    <form
      class="card"
      edits={edit @draft}
      key={id}
      on.submit={
        await Server.entries.save(id, form)
        toasts.show("Your hours are saved.", kind: :success)
        router.push("/campaigns/{id}/partner")
      }
    >
      <label>
        "Specialty"
        <select value={edit @draft.specialty} required>
          <option value="">"Choose…"</option>
          for name in specialties { <option value={name}>{name}</option> }
        </select>
      </label>
      <HoursFields hours={edit @draft.hours}/>
      <footer>
        if entry is not none {
          <button type="button" class="ghost danger" on.click={await leave(id)}>
            "Leave campaign"
          </button>
        }
        <button class="primary">
          if entry is none { "Join campaign" } else { "Save hours" }
        </button>
      </footer>
    </form>
    <Preview id={id} hours={@draft.hours.value()}/>
  </div>
}

fn leave(id: Text) {
  detail = "Your hours and shifts off for it will be deleted, any partnership will end, and any days to come as a stand-in will be released. The record of the days that you worked is kept."
  if await dialog.confirm(
    "Leave this campaign?",
    detail: detail,
    accept: "Leave",
    is_destructive: true,
  ) {
    await Server.entries.leave(id)
    router.push("/campaigns/{id}")
  }
}

view Preview(id: Text, hours: Hours?) {
  live latest = Server.entries.preview(id, hours)
  live shown = calls.keep_previous(@latest)

  <aside class="card stack">
    if @shown.value is some(some(fit)) {
      <FitChart fit={fit}/>
    } else {
      <p class="empty">"Fill in your time zone and hours to see which shifts they contain."</p>
    }
    <p class="muted">
      "A shift counts only if all of it is inside your hours. Others see which days you could work, but not your hours or time off themselves. A team lead could work out your hours by moving the shifts."
    </p>
  </aside>
}
