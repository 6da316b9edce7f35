// The server's routes.
import server/backend
import server/http
import server/verbs { Verbs }
import ./account
import ./account_mail
import ./cars
import ./closing
import ./history
import ./inspections
import ./loose_bolts
import ./owners
import ./people
import ./photos
import ./pieces
import ./practice
import ./reassembly
import ./reset
import ./round
import ./settling
import ./state { database }
import ./storeroom
import ./trays
import ./worksheet

// To keep one user from filling the server, add `calls_per_tenant` (`stet doc OVERLOAD`).
pub fn config() -> http.Config {
  http.Config {
    logged_params: ["id"],  // The log shows each mutation's id, so it mustn't be a secret.
  }
}

// A file's add_routes serves its queries and mutations.
pub fn add(edit router: backend.Router) {
  account.add_routes(edit router)
  cars.add_routes(edit router)
  closing.add_routes(edit router)
  history.add_routes(edit router)
  inspections.add_routes(edit router)
  loose_bolts.add_routes(edit router)
  owners.add_routes(edit router)
  people.add_routes(edit router)
  photos.add_routes(edit router)
  pieces.add_routes(edit router)
  practice.add_routes(edit router)
  reassembly.add_routes(edit router)
  reset.add_routes(edit router)
  round.add_routes(edit router)
  settling.add_routes(edit router)
  storeroom.add_routes(edit router)
  trays.add_routes(edit router)
  worksheet.add_routes(edit router)
  router.stream("GET /photos/:car_id/:number", photos.send)
  backend.add_sign_out(edit router, database)
  router.background(() => account_mail.send_links(database))
}

// Says who sent each request.
pub fn identify(request: backend.Credentials) -> backend.Identity {
  backend.identify(request, database.members())
}
