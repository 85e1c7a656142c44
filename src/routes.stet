// The server's routes.
import server/backend
import server/http
import ./absence
import ./account
import ./account_mail
import ./dealing
import ./hotel_view
import ./hotels
import ./lobby
import ./people
import ./rematch
import ./reset
import ./robots
import ./state { database }
import ./turns

pub fn config() -> http.Config {
  http.Config {
    logged_params: ["id"],  // The log shows each mutation's id, so it mustn't be a secret.
  }
}

// A file's add_routes serves its queries and mutations.
pub fn add(edit router: backend.Router) {
  absence.add_routes(edit router)
  account.add_routes(edit router)
  dealing.add_routes(edit router)
  hotel_view.add_routes(edit router)
  hotels.add_routes(edit router)
  lobby.add_routes(edit router)
  people.add_routes(edit router)
  rematch.add_routes(edit router)
  reset.add_routes(edit router)
  turns.add_routes(edit router)
  backend.add_sign_out(edit router, database)
  router.background(() => robots.keep_playing())
  router.background(() => account_mail.send_codes(database))
  router.background(() => account_mail.send_links(database))
}

// Says who sent each request.
pub fn identify(request: backend.Credentials) -> backend.Identity {
  backend.identify(request, database.members())
}
