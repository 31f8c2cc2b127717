// The server's routes.
import server/backend
import server/http
import ./account
import ./account_mail
import ./call_log
import ./call_search
import ./call_sheet
import ./crossing
import ./findings
import ./issues
import ./lists
import ./people
import ./reset
import ./samples
import ./state { database }
import ./tracking

pub fn config() -> http.Config {
  http.Config {
    logged_params: ["id"],  // The log shows each mutation's id, so it mustn't be a secret.
  }
}

// A file's add_routes serves its queries and mutations.
pub fn add(edit router: backend.Router) {
  account.add_routes(edit router)
  call_log.add_routes(edit router)
  call_search.add_routes(edit router)
  call_sheet.add_routes(edit router)
  crossing.add_routes(edit router)
  findings.add_routes(edit router)
  issues.add_routes(edit router)
  lists.add_routes(edit router)
  people.add_routes(edit router)
  reset.add_routes(edit router)
  samples.add_routes(edit router)
  tracking.add_routes(edit router)
  backend.add_sign_out(edit router, database)
  router.background(() => account_mail.send_links(database))
}

// Says who sent each request.
pub fn identify(request: backend.Credentials) -> backend.Identity {
  backend.identify(request, database.members())
}
