// The server's routes.
import server/backend
import server/http
import ./account
import ./account_mail
import ./areas
import ./counting
import ./day
import ./patterns
import ./people
import ./reset
import ./rounds
import ./spreadsheet
import ./state { database }
import ./tables
import ./time_zone

// This sets no `calls_per_tenant`, so nothing limits one account's requests.
pub fn config() -> http.Config {
  http.Config {
    logged_params: ["id"],  // The log shows each mutation's id, so it mustn't be a secret.
  }
}

// A file's add_routes serves its queries and mutations.
pub fn add(edit router: backend.Router) {
  account.add_routes(edit router)
  areas.add_routes(edit router)
  counting.add_routes(edit router)
  day.add_routes(edit router)
  patterns.add_routes(edit router)
  people.add_routes(edit router)
  reset.add_routes(edit router)
  rounds.add_routes(edit router)
  spreadsheet.add_routes(edit router)
  tables.add_routes(edit router)
  time_zone.add_routes(edit router)
  backend.add_sign_out(edit router, database)
  router.background(() => account_mail.send_links(database))
}

// Says who sent each request.
pub fn identify(request: backend.Credentials) -> backend.Identity {
  backend.identify(request, database.members())
}
