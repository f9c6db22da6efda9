// The server's routes.
import server/backend
import server/http
import ./account
import ./account_mail
import ./closing
import ./drafts
import ./homes
import ./letters
import ./people
import ./polls
import ./rankings
import ./reset
import ./roll
import ./state { database }
import ./vote_mail/schedule
import ./vote_mail/sending
import ./votes

pub fn config() -> http.Config {
  http.Config {
    logged_params: ["id"],  // The log shows each mutation's id, so it mustn't be a secret.
  }
}

// A file's add_routes serves its queries and mutations.
pub fn add(edit router: backend.Router) {
  account.add_routes(edit router)
  closing.add_routes(edit router)
  drafts.add_routes(edit router)
  homes.add_routes(edit router)
  letters.add_routes(edit router)
  people.add_routes(edit router)
  polls.add_routes(edit router)
  rankings.add_routes(edit router)
  reset.add_routes(edit router)
  roll.add_routes(edit router)
  votes.add_routes(edit router)
  backend.add_sign_out(edit router, database)
  router.background(() => closing.close_on_time())
  router.background(() => account_mail.send_codes(database))
  router.background(() => account_mail.send_links(database))
  router.background(() => schedule.queue_on_time())
  router.background(() => sending.send_owed())
}

// Says who sent each request.
pub fn identify(request: backend.Credentials) -> backend.Identity {
  backend.identify(request, database.members())
}
