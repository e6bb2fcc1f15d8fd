// The server's routes.
import server/backend
import server/http
import ./account
import ./account_mail
import ./clubs
import ./fixes
import ./games
import ./guests
import ./new_results
import ./players
import ./reporting
import ./reset
import ./roster
import ./seasons
import ./standings
import ./state { database }
import ./takeovers
import ./verdicts

// To keep one user from filling the server, add `calls_per_tenant` (`stet doc OVERLOAD`).
pub fn config() -> http.Config {
  http.Config {
    logged_params: ["club_id", "id"],  // The log shows these, so they mustn't be secrets.
  }
}

// A file's add_routes serves its queries and mutations.
pub fn add(edit router: backend.Router) {
  account.add_routes(edit router)
  clubs.add_routes(edit router)
  fixes.add_routes(edit router)
  games.add_routes(edit router)
  guests.add_routes(edit router)
  new_results.add_routes(edit router)
  players.add_routes(edit router)
  reporting.add_routes(edit router)
  reset.add_routes(edit router)
  roster.add_routes(edit router)
  seasons.add_routes(edit router)
  standings.add_routes(edit router)
  takeovers.add_routes(edit router)
  verdicts.add_routes(edit router)
  backend.add_sign_out(edit router, database)
  router.background(() => account_mail.send_codes(database))
  router.background(() => account_mail.send_links(database))
}

// Says who sent each request.
pub fn identify(request: backend.Credentials) -> backend.Identity {
  backend.identify(request, database.members())
}
