// The server's routes.
import server/backend
import server/http
import ./account
import ./account_mail
import ./books
import ./desk
import ./glossary
import ./handover
import ./near_pairs
import ./notes
import ./people
import ./queries
import ./reset
import ./spreadsheet
import ./state { database }
import ./team
import ./terms

// To keep one user from filling the server, add `calls_per_tenant` (`stet doc OVERLOAD`).
pub fn config() -> http.Config {
  http.Config {
    logged_params: ["id"],  // The log shows each mutation's id, so it mustn't be a secret.
  }
}

// A file's add_routes serves its queries and mutations.
pub fn add(edit router: backend.Router) {
  account.add_routes(edit router)
  books.add_routes(edit router)
  desk.add_routes(edit router)
  glossary.add_routes(edit router)
  handover.add_routes(edit router)
  near_pairs.add_routes(edit router)
  notes.add_routes(edit router)
  people.add_routes(edit router)
  queries.add_routes(edit router)
  reset.add_routes(edit router)
  spreadsheet.add_routes(edit router)
  team.add_routes(edit router)
  terms.add_routes(edit router)
  backend.add_sign_out(edit router, database)
  router.background(() => account_mail.send_codes(database))
  router.background(() => account_mail.send_links(database))
}

// Says who sent each request.
pub fn identify(request: backend.Credentials) -> backend.Identity {
  backend.identify(request, database.members())
}
