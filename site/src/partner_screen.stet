// Where a planner looks for a partner.
import ../../src/entries
import ../../src/matches
import ./campaign_layout { CampaignLayout, JoinPrompt }
import ./match_list { MatchList }

view PartnerScreen(id: Text) at "/campaigns/{id}/partner" in CampaignLayout {
  live fit = await Server.entries.my_fit(id)
  live ranked = await Server.matches.list(id)

  match @fit {
    none => <JoinPrompt id={id}/>
    some(fit) if fit.calendar.days_left() == 0 => <p class="empty">"This campaign has finished."</p>
    some(fit) => <MatchList fit={fit} ranked={@ranked}/>
  }
}
