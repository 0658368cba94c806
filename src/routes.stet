// The server's routes.
import server/backend
import server/http
import ./account
import ./account_mail
import ./moves
import ./pack_mail
import ./packs
import ./payments
import ./people
import ./prices
import ./reset
import ./sales
import ./sessions
import ./state { database }
import ./stopping
import ./transfers

// To keep one user from filling the server, add `calls_per_tenant` (`stet doc OVERLOAD`).
pub fn config() -> http.Config {
  http.Config {
    logged_params: ["id"],  // The log shows each mutation's id, so it mustn't be a secret.
  }
}

// A file's add_routes serves its queries and mutations.
pub fn add(edit router: backend.Router) {
  account.add_routes(edit router)
  moves.add_routes(edit router)
  packs.add_routes(edit router)
  payments.add_routes(edit router)
  people.add_routes(edit router)
  prices.add_routes(edit router)
  reset.add_routes(edit router)
  sales.add_routes(edit router)
  sessions.add_routes(edit router)
  stopping.add_routes(edit router)
  transfers.add_routes(edit router)
  backend.add_sign_out(edit router, database)
  router.background(() => account_mail.send_codes(database))
  router.background(() => account_mail.send_links(database))
  router.background(() => pack_mail.send_letters())
}

// Says who sent each request.
pub fn identify(request: backend.Credentials) -> backend.Identity {
  backend.identify(request, database.members())
}
