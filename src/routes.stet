// The server's routes.
import server/backend
import server/http
import ./account
import ./account_mail
import ./agenda
import ./campaigns
import ./coverage
import ./entries
import ./matches
import ./notices
import ./partnerships
import ./people
import ./reset
import ./rosters
import ./setup
import ./shifts_off
import ./stand_in_mail
import ./stand_ins
import ./state { database }
import ./zones

// To keep one user from filling the server, add `calls_per_tenant` (`stet doc OVERLOAD`).
pub fn config() -> http.Config {
  http.Config {
    logged_params: ["id"],  // The log shows each mutation's id, so it mustn't be a secret.
  }
}

// A file's add_routes serves its queries and mutations.
pub fn add(edit router: backend.Router) {
  account.add_routes(edit router)
  agenda.add_routes(edit router)
  campaigns.add_routes(edit router)
  coverage.add_routes(edit router)
  entries.add_routes(edit router)
  matches.add_routes(edit router)
  partnerships.add_routes(edit router)
  people.add_routes(edit router)
  reset.add_routes(edit router)
  rosters.add_routes(edit router)
  setup.add_routes(edit router)
  shifts_off.add_routes(edit router)
  stand_ins.add_routes(edit router)
  zones.add_routes(edit router)
  backend.add_sign_out(edit router, database)
  router.background(() => account_mail.send_links(database))
  router.background(() => notices.send_all())
  router.background(() => stand_in_mail.send_all())
}

// Says who sent each request.
pub fn identify(request: backend.Credentials) -> backend.Identity {
  backend.identify(request, database.members())
}
