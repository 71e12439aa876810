// The server's routes.
import server/backend
import server/http
import ./account
import ./account_mail
import ./appearances
import ./cast
import ./cut
import ./importing
import ./overview
import ./people
import ./release
import ./removals
import ./reset
import ./screen_time
import ./state { database }
import ./takes
import ./undoing
import ./video

// To keep one user from filling the server, add `calls_per_tenant` (`stet doc OVERLOAD`).
pub fn config() -> http.Config {
  http.Config {
    logged_params: ["id"],  // The log shows each mutation's id, so it mustn't be a secret.
  }
}

// A file's add_routes serves its queries and mutations.
pub fn add(edit router: backend.Router) {
  account.add_routes(edit router)
  appearances.add_routes(edit router)
  cast.add_routes(edit router)
  cut.add_routes(edit router)

  // Confirming sends the list, and every piece of two cuts that may each come from the largest
  // list.
  router.with(http.Options { max_body: 10_000_000 }, group => importing.add_routes(edit group))
  overview.add_routes(edit router)
  people.add_routes(edit router)
  release.add_routes(edit router)
  removals.add_routes(edit router)
  reset.add_routes(edit router)
  screen_time.add_routes(edit router)
  takes.add_routes(edit router)
  undoing.add_routes(edit router)
  video.add_routes(edit router)
  backend.add_sign_out(edit router, database)
  router.background(() => account_mail.send_codes(database))
  router.background(() => account_mail.send_links(database))
}

// Says who sent each request.
pub fn identify(request: backend.Credentials) -> backend.Identity {
  backend.identify(request, database.members())
}
