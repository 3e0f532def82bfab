// The server's routes.
import server/backend
import server/http
import ./account
import ./account_mail
import ./call_mail
import ./calling
import ./next_drive
import ./overview
import ./pairing
import ./people
import ./reset
import ./roster
import ./state { database }
import ./ticks
import ./welcome

// To keep one user from filling the server, add `calls_per_tenant` (`stet doc OVERLOAD`).
pub fn config() -> http.Config {
  http.Config {
    logged_params: ["id"],  // The log shows each mutation's id, so it mustn't be a secret.
  }
}

// A file's add_routes serves its queries and mutations.
pub fn add(edit router: backend.Router) {
  account.add_routes(edit router)
  calling.add_routes(edit router)
  next_drive.add_routes(edit router)
  overview.add_routes(edit router)
  pairing.add_routes(edit router)
  people.add_routes(edit router)
  reset.add_routes(edit router)
  roster.add_routes(edit router)
  ticks.add_routes(edit router)
  welcome.add_routes(edit router)
  backend.add_sign_out(edit router, database)
  router.background(() => account_mail.send_links(database))
  router.background(() => call_mail.send_queued())
}

// Says who sent each request.
pub fn identify(request: backend.Credentials) -> backend.Identity {
  backend.identify(request, database.members())
}
