// The server's routes.
import server/backend
import server/http
import ./account
import ./account_mail
import ./bars
import ./children
import ./day_log
import ./family
import ./gate
import ./gate_notes
import ./guardians
import ./handovers
import ./helpers
import ./households
import ./passes
import ./people
import ./reset
import ./rota
import ./schedules
import ./school
import ./state { database }

pub fn config() -> http.Config {
  http.Config {
    logged_params: ["id"],  // The log shows each mutation's id, so it mustn't be a secret.
  }
}

// A file's add_routes serves its queries and mutations.
pub fn add(edit router: backend.Router) {
  account.add_routes(edit router)
  bars.add_routes(edit router)
  children.add_routes(edit router)
  day_log.add_routes(edit router)
  family.add_routes(edit router)
  gate.add_routes(edit router)
  gate_notes.add_routes(edit router)
  guardians.add_routes(edit router)
  handovers.add_routes(edit router)
  helpers.add_routes(edit router)
  households.add_routes(edit router)
  passes.add_routes(edit router)
  people.add_routes(edit router)
  reset.add_routes(edit router)
  rota.add_routes(edit router)
  schedules.add_routes(edit router)
  school.add_routes(edit router)
  backend.add_sign_out(edit router, database)
  router.background(() => account_mail.send_links(database))
}

// Says who sent each request.
pub fn identify(request: backend.Credentials) -> backend.Identity {
  backend.identify(request, database.members())
}
