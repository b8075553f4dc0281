// The server's routes.
import server/backend
import server/http
import ./account
import ./account_mail
import ./releases
import ./activity
import ./areas
import ./candidates
import ./checklist
import ./checks
import ./history
import ./people
import ./platforms
import ./repeat_mail
import ./reset
import ./results
import ./shipping
import ./state { database }
import ./team

// To keep one user from filling the server, add `calls_per_tenant` (`stet doc OVERLOAD`).
pub fn config() -> http.Config {
  http.Config {
    logged_params: ["id"],  // The log shows each mutation's id, so it mustn't be a secret.
  }
}

// A file's add_routes serves its queries and mutations.
pub fn add(edit router: backend.Router) {
  account.add_routes(edit router)
  activity.add_routes(edit router)
  areas.add_routes(edit router)
  candidates.add_routes(edit router)
  checklist.add_routes(edit router)
  checks.add_routes(edit router)
  history.add_routes(edit router)
  people.add_routes(edit router)
  platforms.add_routes(edit router)
  releases.add_routes(edit router)
  reset.add_routes(edit router)
  results.add_routes(edit router)
  shipping.add_routes(edit router)
  team.add_routes(edit router)
  backend.add_sign_out(edit router, database)
  router.background(() => account_mail.send_codes(database))
  router.background(() => account_mail.send_links(database))
  router.background(() => repeat_mail.send_queued())
}

// Says who sent each request.
pub fn identify(request: backend.Credentials) -> backend.Identity {
  backend.identify(request, database.members())
}
