// Where a team lead sets up a campaign, and changes or deletes it later.
import calls
import editing { Draft }
import locale
import router
import widgets/combobox
import widgets/dialog
import ../../share/campaign { Campaign, Drift, ShiftLength, Timing }
import ../../src/account
import ../../src/campaigns
import ../../src/setup
import ./campaign_layout { CampaignLayout }
import ./drift_chart { DriftChart }
import ./layout { Field, Shell }
import ./words
import ./zone_field { ZoneField }

const mars_drift = Drift { minutes: 39, seconds: 35 }

view NewCampaign() at "/new-campaign" in Shell {
  live specialties = await Server.setup.usual_specialties()
  var zone = locale.zone_name() else "UTC"
  var draft = Draft<Campaign>.blank().preset((edit new) => {
    new.specialties.set(@specialties)
    new.timing.zone.set(@zone)
    new.timing.drift.set(mars_drift)
    new.timing.length.set(ShiftLength { hours: 8, minutes: 0 })
    new.timing.day_count.set(90)
  })

  <title>"New campaign"</title>
  <h1>"New campaign"</h1>
  <div class="beside">
    <form
      class="card"
      edits={edit @draft}
      key={1}
      on.submit={
        id = await Server.setup.add(form)
        router.push("/campaigns/{id}")
      }
    >
      <CampaignFields draft={edit @draft}/>
      <footer>
        <button type="button" on.click={router.push("/")}>"Cancel"</button>
        <button class="primary">"Create campaign"</button>
      </footer>
    </form>
    <Preview timing={@draft.timing.value()}/>
  </div>
}

view CampaignSettings(id: Text) at "/campaigns/{id}/settings" in CampaignLayout {
  live campaign = await Server.setup.to_edit(id)
  live shown = await Server.campaigns.one(id)
  live decision = calls.deciding_on(@campaign)
  var draft = Draft.of(@campaign)

  fn delete() {
    detail = "Everyone's hours, partnerships and rosters for it will go too, and so will the record of who worked each day."
    if await dialog.confirm(
      "Delete {@campaign.name}?",
      detail: detail,
      accept: "Delete",
      is_destructive: true,
    ) {
      await Server.setup.delete(id, @decision.seen)
      router.push("/")
    }
  }

  <div class="beside">
    <form
      class="card"
      edits={edit @draft}
      key={id}
      on.submit={
        await Server.setup.update(id, form)
        router.push("/campaigns/{id}")
      }
    >
      <CampaignFields draft={edit @draft}/>
      <p class="muted">
        "If you change the times, each pair's days are shared out afresh, and every stand-in has to be asked again."
      </p>
      if @shown.calendar.days_left() == 0 {
        <p class="alert warning">
          "If you resume this campaign, anyone who has since been disabled is taken out, which ends their partnership. The days that were worked are kept."
        </p>
      }
      <footer>
        <button type="button" class="ghost danger" on.click={await delete()}>
          "Delete campaign"
        </button>
        <button class="primary">"Save changes"</button>
      </footer>
    </form>
    <Preview timing={@draft.timing.value()}/>
  </div>
}

view CampaignFields(edit draft: Draft<Campaign>) {
  live chosen = @draft.specialties.map(it => combobox.Option { value: it.text(), label: it.text() })

  fn choose(options: [combobox.Option]) {
    @draft.specialties.clear()
    for option in options { editing.enter(edit @draft.specialties.add(), option.value) }
  }

  <Field label="Name" value={edit @draft.name} placeholder="Jezero delta traverse" required/>
  <div class="stack labeled" form-part={edit @draft.specialties}>
    <label for="specialties">"Specialties"</label>
    <combobox.MultiSelect
      id="specialties"
      allows_custom={true}
      options={[]}
      chosen={@chosen}
      on.change={choose(value)}
    />
    <small class="muted">
      "Planners pair up within a specialty. Type one and press Enter to add it."
    </small>
  </div>
  <TimingFields timing={edit @draft.timing}/>
}

view TimingFields(edit timing: Draft<Timing>) {
  <div class="fields">
    <Field label="First date" type="date" value={edit @timing.first_date} required/>
    <Field label="First start time" type="time" value={edit @timing.first_start} required/>
    <ZoneField label="Time zone" zone={edit @timing.zone}/>
    <Field label="Number of days" inputmode="numeric" value={edit @timing.day_count} required/>
  </div>
  <div class="fields">
    <fieldset>
      <legend>"Daily drift"</legend>
      <div class="amounts">
        <Amount aria-label="Drift minutes" unit="min" value={edit @timing.drift.minutes}/>
        <Amount aria-label="Drift seconds" unit="s" value={edit @timing.drift.seconds}/>
      </div>
      <small class="muted">"A Martian day is 39 min 35 s longer than ours."</small>
    </fieldset>
    <fieldset>
      <legend>"Shift length"</legend>
      <div class="amounts">
        <Amount aria-label="Shift hours" unit="h" value={edit @timing.length.hours}/>
        <Amount aria-label="Shift minutes" unit="min" value={edit @timing.length.minutes}/>
      </div>
    </fieldset>
  </div>
}

view Amount(unit: Str, ...input) {
  <div>
    <label class="input">
      <input inputmode="numeric" required .../><span class="muted">{unit}</span>
    </label>
  </div>
}

view Preview(timing: Timing?) {
  live latest = Server.setup.preview(timing)
  live shown = calls.keep_previous(@latest)

  <aside class="card stack">
    <h2>"How the shift will drift"</h2>
    if @shown.value is some(some(calendar)) and calendar.shifts.last() is some(last) {
      <DriftChart calendar={calendar}/>
      <p class="muted">
        "The last shift is on {words.shift_date(last)}, {words.shift_times(last)}."
      </p>
    } else {
      <p class="empty">"Fill in the dates, times and time zone to see the shifts."</p>
    }
  </aside>
}
