// The first screen, which has a planner's next shifts and the campaigns.
import icons { Icon }
import locale
import ../../src/account
import ../../src/agenda { Duty }
import ../../src/campaigns { Listed, Place }
import ./campaign_layout { Progress }
import ./layout { Shell }
import ./words

const shifts_shown = 4

view Home() at "/" in Shell {
  live listed = await Server.campaigns.list()
  live duties = await Server.agenda.mine()
  live is_lead = await Server.account.is_lead()

  <header>
    <h1>"Campaigns"</h1>
    if @is_lead {
      <a class="button primary" href="/new-campaign"><Icon name={icons.plus}/>"New campaign"</a>
    }
  </header>
  if @listed.is_empty() {
    <p class="empty">"There are no campaigns yet. A team lead can add the first."</p>
  }
  <ul class="campaigns">
    for row in @listed { <CampaignCard row={row} is_lead={@is_lead}/> }
  </ul>
  if not @duties.is_empty() { <NextShifts duties={@duties}/> }
}

view CampaignCard(row: Listed, is_lead: Bool) {
  <li class="card">
    <div class="row">
      <h2><a href="/campaigns/{row.id}">{row.campaign.name}</a></h2>
      <Progress begun={row.begun} day_count={row.campaign.timing.day_count}/>
    </div>
    <p class="muted">
      "From {locale.date(row.campaign.timing.first_date)} · {words.timing(row.campaign.timing)}"
    </p>
    if row.begun < row.campaign.timing.day_count {
      <div class="row next-step">
        <NextStep id={row.id} place={row.my_place} is_lead={is_lead}/>
      </div>
    }
    if row.my_place is some(place) and place.days_asked > 0 {
      <div class="row asked">
        <span class="status primary">
          "You've been asked to stand in on {words.days(place.days_asked)}"
        </span>
        <a class="button primary" href="/campaigns/{row.id}/standing-in">"See the days"</a>
      </div>
    }
  </li>
}

view NextStep(id: Text, place: Place?, is_lead: Bool) {
  match place {
    none if is_lead => <a class="button" href="/campaigns/{id}/coverage">"See the coverage"</a>
    none => {
      <span class="muted">"You haven't joined"</span>
      <a class="button" href="/campaigns/{id}/hours">"Give your hours"</a>
    }
    some(Place { specialty, partner_name: some(name), .. }) => {
      <span class="status success">"{specialty}, with {name}"</span>
      <a class="button" href="/campaigns/{id}/partner">"See your roster"</a>
    }
    some(Place { specialty, requests_waiting: 0, .. }) => {
      <span class="status warning">"{specialty}, no partner yet"</span>
      <a class="button" href="/campaigns/{id}/partner">"Find a partner"</a>
    }
    some(Place { requests_waiting, .. }) => {
      <span class="status primary">
        "{requests_waiting.with_noun("planner has", "planners have")} asked you"
      </span>
      <a class="button primary" href="/campaigns/{id}/partner">"Answer"</a>
    }
  }
}

view NextShifts(duties: [Duty]) {
  <section>
    <h2>"Your next shifts"</h2>
    if duties.first_where(duty => duty.has_clash) is some(first) {
      <p class="alert warning">
        "{duties.count(duty => duty.has_clash)} of your shifts clash with one in another campaign. The first is on {words.shift_date(first.local)}."
      </p>
    }
    <ul class="duties">
      for duty in duties[..min(shifts_shown, duties.size)] key (duty.campaign_id, duty.day) {
        <li class="card">
          <div class="row">
            <h3>{words.shift_date(duty.local)}</h3>
            if duty.is_stand_in { <span class="badge">"Standing in"</span> }
            if duty.has_clash { <span class="badge warning">"Clash"</span> }
          </div>
          <p class="times">{words.shift_times(duty.local)}</p>
          <small class="muted">{words.zone_time(duty.zone)}</small>
          screen = if duty.is_stand_in { "standing-in" } else { "partner" }
          <a href="/campaigns/{duty.campaign_id}/{screen}">
            "{duty.campaign_name}, day {duty.day + 1}"
          </a>
        </li>
      }
    </ul>
  </section>
}
