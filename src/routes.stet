// The server's routes.
import server/backend
import server/http
import ./account
import ./account_mail
import ./by_link
import ./history
import ./hours
import ./links
import ./notices
import ./offers
import ./outcomes
import ./overview
import ./people
import ./reset
import ./state { database }
import ./zones

pub fn config() -> http.Config {
  http.Config {
    logged_params: ["id"],  // The log shows each mutation's id, so it mustn't be a secret.
  }
}

// A file's add_routes serves its queries and mutations.
pub fn add(edit router: backend.Router) {
  account.add_routes(edit router)
  by_link.add_routes(edit router)
  history.add_routes(edit router)
  hours.add_routes(edit router)
  links.add_routes(edit router)
  offers.add_routes(edit router)
  outcomes.add_routes(edit router)
  overview.add_routes(edit router)
  people.add_routes(edit router)
  reset.add_routes(edit router)
  zones.add_routes(edit router)
  backend.add_sign_out(edit router, database)
  notices.add_jobs(edit router)
  router.background(() => account_mail.send_links(database))
}

// Says who sent each request.
pub fn identify(request: backend.Credentials) -> backend.Identity {
  backend.identify(request, database.members())
}
