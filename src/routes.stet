// The server's routes.
import server/backend
import server/http
import ./account
import ./account_mail
import ./changes
import ./counts
import ./exceptions
import ./gaps
import ./listings
import ./parts
import ./people
import ./requests
import ./reset
import ./reviews
import ./sample
import ./selections
import ./state { database }

// To keep one user from filling the server, add `calls_per_tenant` (`stet doc OVERLOAD`).
pub fn config() -> http.Config {
  http.Config {
    logged_params: ["id", "number"],  // The log shows these, so they mustn't be secrets.
  }
}

// A file's add_routes serves its queries and mutations.
pub fn add(edit router: backend.Router) {
  account.add_routes(edit router)
  changes.add_routes(edit router)
  counts.add_routes(edit router)
  exceptions.add_routes(edit router)
  gaps.add_routes(edit router)
  listings.add_routes(edit router)
  parts.add_routes(edit router)
  people.add_routes(edit router)
  requests.add_routes(edit router)
  reset.add_routes(edit router)
  reviews.add_routes(edit router)
  sample.add_routes(edit router)
  selections.add_routes(edit router)
  backend.add_sign_out(edit router, database)
  router.background(() => account_mail.send_links(database))
}

// Says who sent each request.
pub fn identify(request: backend.Credentials) -> backend.Identity {
  backend.identify(request, database.members())
}
