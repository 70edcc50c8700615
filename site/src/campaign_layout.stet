// The heading and the links that a campaign's screens share.
import router
import ../../src/account
import ../../src/campaigns
import ./layout { Shell }
import ./words

pub view CampaignLayout(id: Text, children: view()) at "/campaigns/{id}" in Shell {
  live shown = await Server.campaigns.one(id)
  live is_lead = await Server.account.is_lead()
  live timing = @shown.campaign.timing
  live screen = router.segments().get(2) else ""

  <title>{@shown.campaign.name}</title>
  <header>
    <hgroup>
      <h1>{@shown.campaign.name}</h1>
      <p>"{words.timing(@timing)} · set up by {@shown.added_by}"</p>
    </hgroup>
    <Progress begun={@shown.calendar.begun} day_count={@timing.day_count}/>
  </header>
  <nav class="subnav" aria-label="Campaign">
    <a href="/campaigns/{id}" aria-current={if @screen == "" { "page" }}>
      "Shifts"
    </a>
    <a href="/campaigns/{id}/hours" aria-current={if @screen == "hours" { "page" }}>
      "My hours"
    </a>
    <a href="/campaigns/{id}/partner" aria-current={if @screen == "partner" { "page" }}>
      if @shown.my_place?.partner_name is not none { "Our roster" } else { "Find a partner" }
      if @shown.my_place is some(place) and place.requests_waiting > 0 {
        <span class="badge primary">"{place.requests_waiting} asked"</span>
      }
    </a>
    if @shown.my_place is some(place) {
      <a href="/campaigns/{id}/standing-in" aria-current={if @screen == "standing-in" { "page" }}>
        "Standing in"
        if place.days_asked > 0 {
          <span class="badge primary">{words.days(place.days_asked)}</span>
        }
      </a>
    }
    if @is_lead {
      <a href="/campaigns/{id}/coverage" aria-current={if @screen == "coverage" { "page" }}>
        "Coverage"
      </a>
      <a href="/campaigns/{id}/settings" aria-current={if @screen == "settings" { "page" }}>
        "Settings"
      </a>
    }
  </nav>
  children()
}

pub view Progress(begun: Int, day_count: Int) {
  if begun == day_count {
    <span class="badge">"Finished"</span>
  } else if begun == 0 {
    <span class="badge primary">"Not started"</span>
  } else {
    <span class="badge success">"Day {begun} of {day_count}"</span>
  }
}

pub view JoinPrompt(id: Str) {
  <div class="card row prompt">
    <p>
      "Give your specialty and the hours you can work, and see who could share a seat with you."
    </p>
    <a class="button primary end" href="/campaigns/{id}/hours">"Give your hours"</a>
  </div>
}
