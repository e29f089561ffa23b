// The server's routes.
import server/backend
import server/http
import ./account
import ./alarms
import ./appeal_mail
import ./appealing
import ./appeals
import ./boats
import ./committee
import ./deferring
import ./desk
import ./account_mail
import ./divisions
import ./evidence
import ./people
import ./race_sheets
import ./races
import ./reset
import ./seasons
import ./votes
import ./state { database }

pub fn config() -> http.Config {
  http.Config {
    logged_params: ["id"],  // The log shows each mutation's id, so it mustn't be a secret.
  }
}

// A file's add_routes serves its queries and mutations.
pub fn add(edit router: backend.Router) {
  account.add_routes(edit router)
  appealing.add_routes(edit router)
  appeals.add_routes(edit router)
  boats.add_routes(edit router)
  committee.add_routes(edit router)
  deferring.add_routes(edit router)
  desk.add_routes(edit router)
  divisions.add_routes(edit router)
  evidence.add_routes(edit router)
  people.add_routes(edit router)
  race_sheets.add_routes(edit router)
  races.add_routes(edit router)
  reset.add_routes(edit router)
  seasons.add_routes(edit router)
  votes.add_routes(edit router)
  backend.add_sign_out(edit router, database)
  router.background(() => alarms.keep_time())
  router.background(() => appeal_mail.send_notices())
  router.background(() => account_mail.send_links(database))
}

// Says who sent each request.
pub fn identify(request: backend.Credentials) -> backend.Identity {
  backend.identify(request, database.members())
}
