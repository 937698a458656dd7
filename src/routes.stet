// The server's routes.
import server/backend
import server/http
import ./account
import ./account_mail
import ./checking
import ./exceptions
import ./people
import ./proposals
import ./reset
import ./review
import ./rules
import ./state { database }

// Calls have no limit beyond Stet's own, since an editor can disable a writer.
pub fn config() -> http.Config {
  http.Config {
    logged_params: ["id"],  // The log shows each mutation's id, and none is a secret.
  }
}

// A file's add_routes serves its queries and mutations.
pub fn add(edit router: backend.Router) {
  account.add_routes(edit router)
  checking.add_routes(edit router)
  exceptions.add_routes(edit router)
  people.add_routes(edit router)
  proposals.add_routes(edit router)
  reset.add_routes(edit router)
  review.add_routes(edit router)
  rules.add_routes(edit router)
  backend.add_sign_out(edit router, database)
  router.background(() => account_mail.send_codes(database))
  router.background(() => account_mail.send_links(database))
}

// Says who sent each request.
pub fn identify(request: backend.Credentials) -> backend.Identity {
  backend.identify(request, database.members())
}
