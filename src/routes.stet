// The server's routes.
import server/backend
import server/http
import ./account
import ./account_mail
import ./board
import ./counter
import ./hints
import ./holdings
import ./lists
import ./matches
import ./people
import ./pieces
import ./plans
import ./release_notices
import ./releasing
import ./releasing_all
import ./reservations
import ./reserving
import ./reserving_all
import ./reset
import ./state { database }
import ./stock

// To keep one user from filling the server, add `calls_per_tenant` (`stet doc OVERLOAD`).
pub fn config() -> http.Config {
  http.Config {
    logged_params: ["id"],  // The log shows each mutation's id, so it mustn't be a secret.
  }
}

// A file's add_routes serves its queries and mutations.
pub fn add(edit router: backend.Router) {
  account.add_routes(edit router)
  board.add_routes(edit router)
  counter.add_routes(edit router)
  hints.add_routes(edit router)
  holdings.add_routes(edit router)
  lists.add_routes(edit router)
  matches.add_routes(edit router)
  people.add_routes(edit router)
  pieces.add_routes(edit router)
  plans.add_routes(edit router)
  release_notices.add_routes(edit router)
  releasing.add_routes(edit router)
  releasing_all.add_routes(edit router)
  reservations.add_routes(edit router)
  reserving.add_routes(edit router)
  reserving_all.add_routes(edit router)
  reset.add_routes(edit router)
  stock.add_routes(edit router)
  backend.add_sign_out(edit router, database)
  router.background(() => account_mail.send_codes(database))
  router.background(() => account_mail.send_links(database))
}

// Says who sent each request.
pub fn identify(request: backend.Credentials) -> backend.Identity {
  backend.identify(request, database.members())
}
