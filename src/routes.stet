// The server's routes.
import server/backend
import server/http
import ./account
import ./account_mail
import ./attendance
import ./booking_held
import ./bookings
import ./coop
import ./door
import ./duties
import ./excuses
import ./overview
import ./people
import ./records
import ./regulars
import ./reset
import ./roster
import ./schedule
import ./shifts
import ./slots
import ./state { database }
import ./switches

// To keep one user from filling the server, add `calls_per_tenant` (`stet doc OVERLOAD`).
pub fn config() -> http.Config {
  http.Config {
    logged_params: ["id"],  // The log shows each mutation's id, so it mustn't be a secret.
  }
}

// A file's add_routes serves its queries and mutations.
pub fn add(edit router: backend.Router) {
  account.add_routes(edit router)
  attendance.add_routes(edit router)
  bookings.add_routes(edit router)
  coop.add_routes(edit router)
  door.add_routes(edit router)
  duties.add_routes(edit router)
  excuses.add_routes(edit router)
  overview.add_routes(edit router)
  people.add_routes(edit router)
  records.add_routes(edit router)
  regulars.add_routes(edit router)
  reset.add_routes(edit router)
  roster.add_routes(edit router)
  schedule.add_routes(edit router)
  shifts.add_routes(edit router)
  slots.add_routes(edit router)
  switches.add_routes(edit router)
  backend.add_sign_out(edit router, database)
  router.background(() => account_mail.send_codes(database))
  router.background(() => account_mail.send_links(database))
  router.background(() => booking_held.run())
}

// Says who sent each request.
pub fn identify(request: backend.Credentials) -> backend.Identity {
  backend.identify(request, database.members())
}
