// The server's routes.
import server/backend
import server/http
import ./account
import ./account_mail
import ./classroom
import ./den
import ./homework
import ./notebook
import ./notes
import ./people
import ./reset
import ./state { database }

pub fn config() -> http.Config {
  http.Config {
    logged_params: ["id"],  // The log shows any argument called id, so none may be a secret.

    // Each example has a whole dragon saved again. This is for each account, and allows a burst of
    // 100.
    calls_per_tenant_per_second: 20,
  }
}

// A file's add_routes serves its queries and mutations.
pub fn add(edit router: backend.Router) {
  account.add_routes(edit router)
  classroom.add_routes(edit router)
  den.add_routes(edit router)
  homework.add_routes(edit router)
  notebook.add_routes(edit router)
  notes.add_routes(edit router)
  people.add_routes(edit router)
  reset.add_routes(edit router)
  backend.add_sign_out(edit router, database)
  router.background(() => account_mail.send_links(database))
}

// Says who sent each request.
pub fn identify(request: backend.Credentials) -> backend.Identity {
  backend.identify(request, database.members())
}
