// The server's routes.
import server/backend
import server/http
import ./account
import ./account_mail
import ./costing
import ./deals
import ./decisions
import ./history
import ./overview
import ./people
import ./repricing
import ./reset
import ./rounds
import ./state { database }

pub fn config() -> http.Config {
  http.Config {
    logged_params: ["id"],  // The log shows each mutation's id, so it mustn't be a secret.
  }
}

// 150 of the largest deals would come close to a request's usual limits.
const for_the_whole_book = http.Options { cpu: 60s, memory: 1 << 30 }

// A file's add_routes serves its queries and mutations.
pub fn add(edit router: backend.Router) {
  account.add_routes(edit router)
  costing.add_routes(edit router)
  deals.add_routes(edit router)
  decisions.add_routes(edit router)
  history.add_routes(edit router)
  overview.add_routes(edit router)
  people.add_routes(edit router)
  reset.add_routes(edit router)
  rounds.add_routes(edit router)
  router.with(for_the_whole_book, group => repricing.add_routes(edit group))
  backend.add_sign_out(edit router, database)
  router.background(() => account_mail.send_links(database))
}

// Says who sent each request.
pub fn identify(request: backend.Credentials) -> backend.Identity {
  backend.identify(request, database.members())
}
