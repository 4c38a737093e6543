// The server's routes.
import server/backend
import server/http
import server/verbs { Verbs }
import ./account
import ./account_mail
import ./answers
import ./confirmations
import ./debts
import ./notices
import ./people
import ./photos
import ./reset
import ./sales
import ./state { database }
import ./studio
import ./venues
import ./visits
import ./works

// To keep one user from filling the server, add `calls_per_tenant` (`stet doc OVERLOAD`).
pub fn config() -> http.Config {
  http.Config {
    logged_params: ["id"],  // The log shows each mutation's id, so it mustn't be a secret.
  }
}

// A file's add_routes serves its queries and mutations.
pub fn add(edit router: backend.Router) {
  account.add_routes(edit router)
  answers.add_routes(edit router)
  confirmations.add_routes(edit router)
  debts.add_routes(edit router)
  people.add_routes(edit router)
  photos.add_routes(edit router)
  reset.add_routes(edit router)
  sales.add_routes(edit router)
  studio.add_routes(edit router)
  venues.add_routes(edit router)
  visits.add_routes(edit router)
  works.add_routes(edit router)
  router.stream("GET /photos/:id", photos.send)
  backend.add_sign_out(edit router, database)
  router.background(() => account_mail.send_links(database))
  router.background(() => notices.remind_each_monday())
  router.background(() => notices.send_queued())
}

// Says who sent each request.
pub fn identify(request: backend.Credentials) -> backend.Identity {
  backend.identify(request, database.members())
}
