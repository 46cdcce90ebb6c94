// The server's routes.
import server/backend
import server/http
import ./account
import ./account_mail
import ./checkpoints
import ./desk
import ./entries
import ./moderation
import ./notes
import ./packs
import ./people
import ./posts
import ./printout
import ./race
import ./removals
import ./reset
import ./roster
import ./runners
import ./state { database }
import ./tracking
import ./visits

pub fn config() -> http.Config {
  http.Config {
    logged_params: ["id"],  // The log shows each mutation's id, so it mustn't be a secret.
  }
}

// A file's add_routes serves its queries and mutations.
pub fn add(edit router: backend.Router) {
  account.add_routes(edit router)
  checkpoints.add_routes(edit router)
  desk.add_routes(edit router)
  entries.add_routes(edit router)
  moderation.add_routes(edit router)
  notes.add_routes(edit router)
  packs.add_routes(edit router)
  people.add_routes(edit router)
  posts.add_routes(edit router)
  printout.add_routes(edit router)
  race.add_routes(edit router)
  removals.add_routes(edit router)
  reset.add_routes(edit router)
  roster.add_routes(edit router)
  runners.add_routes(edit router)
  tracking.add_routes(edit router)
  visits.add_routes(edit router)
  backend.add_sign_out(edit router, database)
  router.background(() => account_mail.send_codes(database))
  router.background(() => account_mail.send_links(database))
}

// Says who sent each request.
pub fn identify(request: backend.Credentials) -> backend.Identity {
  backend.identify(request, database.members())
}
