// The server's routes.
import server/backend
import server/http
import ./account
import ./account_mail
import ./caseload
import ./changes
import ./children
import ./gatherings
import ./groups
import ./homes
import ./overview
import ./pairs
import ./people
import ./plans
import ./privacy
import ./report
import ./reset
import ./state { database }
import ./visits

// To keep one user from filling the server, add `calls_per_tenant` (`stet doc OVERLOAD`).
pub fn config() -> http.Config {
  http.Config {
    logged_params: ["id"],  // The log shows each mutation's id, so it mustn't be a secret.
  }
}

// A file's add_routes serves its queries and mutations.
pub fn add(edit router: backend.Router) {
  account.add_routes(edit router)
  caseload.add_routes(edit router)
  changes.add_routes(edit router)
  children.add_routes(edit router)
  gatherings.add_routes(edit router)
  groups.add_routes(edit router)
  homes.add_routes(edit router)
  overview.add_routes(edit router)
  pairs.add_routes(edit router)
  people.add_routes(edit router)
  plans.add_routes(edit router)
  report.add_routes(edit router)
  reset.add_routes(edit router)
  visits.add_routes(edit router)
  backend.add_sign_out(edit router, database)
  router.background(() => account_mail.send_links(database))
}

// Says who sent each request.
pub fn identify(request: backend.Credentials) -> backend.Identity {
  backend.identify(request, database.members())
}
