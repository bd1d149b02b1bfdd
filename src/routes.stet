// The server's routes.
import server/backend
import server/http
import ./account
import ./account_mail
import ./agenda
import ./dates
import ./following
import ./head_mail
import ./households
import ./invitations
import ./mail_settings
import ./mornings
import ./notices
import ./observances
import ./people
import ./remembrances
import ./reminders
import ./removal_requests
import ./reset
import ./samples
import ./state { database }
import ./wrong_clock
import ./years

// To keep one user from filling the server, add `calls_per_tenant` (`stet doc OVERLOAD`).
pub fn config() -> http.Config {
  http.Config {
    logged_params: ["id"],  // The log shows each mutation's id, so it mustn't be a secret.
  }
}

// A file's add_routes serves its queries and mutations.
pub fn add(edit router: backend.Router) {
  account.add_routes(edit router)
  agenda.add_routes(edit router)
  dates.add_routes(edit router)
  following.add_routes(edit router)
  households.add_routes(edit router)
  invitations.add_routes(edit router)
  notices.add_routes(edit router)
  observances.add_routes(edit router)
  people.add_routes(edit router)
  remembrances.add_routes(edit router)
  reminders.add_routes(edit router)
  removal_requests.add_routes(edit router)
  reset.add_routes(edit router)
  samples.add_routes(edit router)
  years.add_routes(edit router)
  backend.add_sign_out(edit router, database)
  router.background(() => mail_settings.log_any_problem())
  router.background(() => account_mail.send_codes(database))
  router.background(() => account_mail.send_links(database))
  router.background(() => head_mail.send_warnings())
  router.background(() => mornings.watch_for_mornings())
  router.background(() => wrong_clock.watch_the_clock())
  router.background(() => mornings.send_reminders())
}

// Says who sent each request.
pub fn identify(request: backend.Credentials) -> backend.Identity {
  backend.identify(request, database.members())
}
