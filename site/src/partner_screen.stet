// Where a planner looks for a partner, and then sees their roster.
import ../../src/agenda
import ../../src/campaigns
import ../../src/entries
import ../../src/matches
import ../../src/rosters
import ../../src/stand_ins
import ./campaign_layout { CampaignLayout, JoinPrompt }
import ./match_list { MatchList }
import ./download_button { DownloadButton }
import ./roster_view { RosterView }
import ./words

view PartnerScreen(id: Text) at "/campaigns/{id}/partner" in CampaignLayout {
  live shown = await Server.campaigns.one(id)
  live fit = await Server.entries.my_fit(id)
  live ranked = await Server.matches.list(id)
  live roster = await Server.rosters.mine(id)
  live colleagues = await Server.stand_ins.offered(id)

  if @fit is not none and @roster is none { <ShiftUnderWay id={id}/> }
  if @fit is some(fit) and @roster is some(roster) {
    <RosterView id={id} fit={fit} roster={roster} colleagues={@colleagues}/>
  } else if @shown.calendar.days_left() == 0 {
    <p class="empty">"This campaign has finished."</p>
  } else if @fit is some(fit) {
    <MatchList id={id} fit={fit} ranked={@ranked}/>
  } else {
    <JoinPrompt id={id}/>
  }
}

// For a planner whose partnership ended during their shift, or that of the pair they stood in for.
view ShiftUnderWay(id: Text) {
  live duties = Server.agenda.mine()

  duty = @duties?.first_where(it => it.campaign_id == id and not it.is_stand_in) else return

  <div class="card row prompt">
    <p>
      "The partnership has ended, but day {duty.day + 1} is still yours: {words.shift_date(duty.local)}, {words.shift_times(duty.local)}."
    </p>
    <div class="end"><DownloadButton id={id}/></div>
  </div>
}
