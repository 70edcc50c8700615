// The first screen, which lists the campaigns.
import icons { Icon }
import ../../src/account
import ../../src/campaigns
import ./layout { Shell }

view Home() at "/" in Shell {
  live listed = await Server.campaigns.list()
  live is_lead = await Server.account.is_lead()

  <header>
    <h1>"Campaigns"</h1>
    if @is_lead {
      <a class="button primary" href="/new-campaign"><Icon name={icons.plus}/>"New campaign"</a>
    }
  </header>
  if @listed.is_empty() {
    <p class="empty">"There are no campaigns yet. A team lead can add the first."</p>
  }
  <ul class="list">
    for row in @listed {
      <li><a href="/campaigns/{row.id}">{row.campaign.name}</a></li>
    }
  </ul>
}
