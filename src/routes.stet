// The server's routes.
import server/backend
import server/http
import server/verbs { Verbs }
import ./account
import ./account_mail
import ./bench
import ./blocks
import ./board
import ./bones
import ./costs
import ./curation
import ./family
import ./field_records
import ./history
import ./hours
import ./invitations
import ./joins
import ./pieces
import ./ledger
import ./moves
import ./people
import ./periods
import ./reset
import ./review
import ./specimens
import ./state { database }

// To keep one user from filling the server, add `calls_per_tenant` (`stet doc OVERLOAD`).
pub fn config() -> http.Config {
  http.Config {
    logged_params: ["id"],  // The log shows each mutation's id, so it mustn't be a secret.
  }
}

// A file's add_routes serves its queries and mutations.
pub fn add(edit router: backend.Router) {
  account.add_routes(edit router)
  bench.add_routes(edit router)
  blocks.add_routes(edit router)
  board.add_routes(edit router)
  bones.add_routes(edit router)
  router.read("GET /bones.csv", bones.download)
  costs.add_routes(edit router)
  curation.add_routes(edit router)
  family.add_routes(edit router)
  field_records.add_routes(edit router)
  history.add_routes(edit router)
  hours.add_routes(edit router)
  joins.add_routes(edit router)
  ledger.add_routes(edit router)
  moves.add_routes(edit router)
  people.add_routes(edit router)
  periods.add_routes(edit router)
  router.read("GET /specimens/:id/hours.csv", periods.download)
  pieces.add_routes(edit router)
  reset.add_routes(edit router)
  review.add_routes(edit router)
  specimens.add_routes(edit router)
  backend.add_sign_out(edit router, database)
  router.background(() => account_mail.send_links(database))
  router.background(() => invitations.withdraw_the_rest())
}

// Says who sent each request.
pub fn identify(request: backend.Credentials) -> backend.Identity {
  backend.identify(request, database.members())
}
