// The server's routes.
import server/backend
import server/http
import server/sheets
import server/verbs { Verbs }
import ./account
import ./account_mail
import ./amendments
import ./shelf
import ./booking_lists
import ./bookings
import ./bottles
import ./comparisons
import ./deliveries
import ./log
import ./materials
import ./people
import ./reset
import ./state { database }
import ./withdrawals

// To keep one user from filling the server, add `calls_per_tenant` (`stet doc OVERLOAD`).
pub fn config() -> http.Config {
  http.Config {
    logged_params: ["id"],  // The log shows each mutation's id, so it mustn't be a secret.
  }
}

// A file's add_routes serves its queries and mutations.
pub fn add(edit router: backend.Router) {
  account.add_routes(edit router)
  amendments.add_routes(edit router)
  shelf.add_routes(edit router)
  booking_lists.add_routes(edit router)
  bookings.add_routes(edit router)
  bottles.add_routes(edit router)
  comparisons.add_routes(edit router)
  deliveries.add_routes(edit router)
  log.add_routes(edit router)
  materials.add_routes(edit router)
  people.add_routes(edit router)
  reset.add_routes(edit router)
  withdrawals.add_routes(edit router)
  router.read("GET /log.csv", (user: backend.User, request: http.Request) => {
    database.read(request, db => sheets.download("log.csv", log.as_sheet(db, user)))
  })

  backend.add_sign_out(edit router, database)
  router.background(() => account_mail.send_links(database))
}

// Says who sent each request.
pub fn identify(request: backend.Credentials) -> backend.Identity {
  backend.identify(request, database.members())
}
