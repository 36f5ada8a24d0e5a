// The server's routes.
import server/backend
import server/http
import ./account
import ./account_mail
import ./board
import ./catalog
import ./clock
import ./departures
import ./details
import ./freight
import ./freshness
import ./gaps
import ./my_posts
import ./people
import ./posts
import ./premiums
import ./rates
import ./reading
import ./reset
import ./state { database }

// To keep one user from filling the server, add `calls_per_tenant` (`stet doc OVERLOAD`).
pub fn config() -> http.Config {
  http.Config {
    logged_params: ["id"],  // The log shows each mutation's id, so it mustn't be a secret.
  }
}

// A file's add_routes serves its queries and mutations.
pub fn add(edit router: backend.Router) {
  account.add_routes(edit router)
  board.add_routes(edit router)
  catalog.add_routes(edit router)
  clock.add_routes(edit router)
  departures.add_routes(edit router)
  details.add_routes(edit router)
  freight.add_routes(edit router)
  freshness.add_routes(edit router)
  gaps.add_routes(edit router)
  my_posts.add_routes(edit router)
  people.add_routes(edit router)
  posts.add_routes(edit router)
  premiums.add_routes(edit router)
  rates.add_routes(edit router)
  reading.add_routes(edit router)
  reset.add_routes(edit router)
  backend.add_sign_out(edit router, database)
  router.background(() => account_mail.send_links(database))
}

// Says who sent each request.
pub fn identify(request: backend.Credentials) -> backend.Identity {
  backend.identify(request, database.members())
}
