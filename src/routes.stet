// The server's routes.
import server/backend
import server/http
import ./account
import ./account_mail
import ./awards
import ./brood_cards
import ./catalog
import ./closing
import ./lines
import ./nursery
import ./offer_cards
import ./people
import ./practice
import ./reset
import ./standings
import ./state { database }
import ./swap
import ./tanks

// To keep one user from filling the server, add `calls_per_tenant` (`stet doc OVERLOAD`).
pub fn config() -> http.Config {
  http.Config {
    logged_params: ["id"],  // The log shows each mutation's id, so it mustn't be a secret.
  }
}

// A file's add_routes serves its queries and mutations.
pub fn add(edit router: backend.Router) {
  account.add_routes(edit router)
  awards.add_routes(edit router)
  brood_cards.add_routes(edit router)
  catalog.add_routes(edit router)
  closing.add_routes(edit router)
  lines.add_routes(edit router)
  nursery.add_routes(edit router)
  offer_cards.add_routes(edit router)
  people.add_routes(edit router)
  practice.add_routes(edit router)
  reset.add_routes(edit router)
  standings.add_routes(edit router)
  swap.add_routes(edit router)
  tanks.add_routes(edit router)
  backend.add_sign_out(edit router, database)
  router.background(() => account_mail.send_links(database))
}

// Says who sent each request.
pub fn identify(request: backend.Credentials) -> backend.Identity {
  backend.identify(request, database.members())
}
