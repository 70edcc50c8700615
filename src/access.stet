// Who may see and do what. Queries and mutations get their rows from these functions, and don't
// test the user themselves. An export that takes `Staff` is only for team leads and admins.
import calls
import ./state { SavedCampaign, State }

// Everyone who is signed in may see every campaign.
pub fn find_campaign(db: State, id: Str) -> SavedCampaign {
  db.campaigns.get(id)
    else fail calls.not_found("There's no such campaign. It may have been deleted.")
}
