// The server's routes.
import server/backend
import server/http
import ./account
import ./account_mail
import ./citations
import ./conclusions
import ./editions
import ./finds
import ./journal
import ./layers
import ./people
import ./records
import ./reset
import ./sample
import ./sites
import ./state { database }

pub fn config() -> http.Config {
  http.Config {
    logged_params: ["id"],  // The log shows whose account was changed.
  }
}

// A file's add_routes serves its queries and mutations.
pub fn add(edit router: backend.Router) {
  account.add_routes(edit router)
  citations.add_routes(edit router)
  conclusions.add_routes(edit router)
  editions.add_routes(edit router)
  finds.add_routes(edit router)
  journal.add_routes(edit router)
  layers.add_routes(edit router)
  people.add_routes(edit router)
  records.add_routes(edit router)
  reset.add_routes(edit router)
  sample.add_routes(edit router)
  sites.add_routes(edit router)
  backend.add_sign_out(edit router, database)
  router.background(() => account_mail.send_codes(database))
  router.background(() => account_mail.send_links(database))
}

// Says who sent each request.
pub fn identify(request: backend.Credentials) -> backend.Identity {
  backend.identify(request, database.members())
}
