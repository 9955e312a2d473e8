// The server's routes.
import server/backend
import server/http
import ./account
import ./account_mail
import ./approvals
import ./employees
import ./flags
import ./holdings
import ./imports
import ./people
import ./queue
import ./reminders
import ./removals
import ./reset
import ./reviewers
import ./reviews
import ./state { database }

// To keep one user from filling the server, add `calls_per_tenant` (`stet doc OVERLOAD`).
pub fn config() -> http.Config {
  http.Config {
    logged_params: ["id"],  // The log shows each mutation's id, so it mustn't be a secret.
  }
}

// A file's add_routes serves its queries and mutations.
pub fn add(edit router: backend.Router) {
  account.add_routes(edit router)
  employees.add_routes(edit router)
  holdings.add_routes(edit router)
  router.with(http.Options { max_body: 8_000_000 }, group => imports.add_routes(edit group))
  people.add_routes(edit router)
  removals.add_routes(edit router)
  reset.add_routes(edit router)

  // These go through a whole review, which can take more than a request is usually allowed.
  router.with(http.Options { memory: 1 << 30, cpu: 30s }, group => {
    approvals.add_routes(edit group)
    flags.add_routes(edit group)
    queue.add_routes(edit group)
    reviewers.add_routes(edit group)
    reviews.add_routes(edit group)
  })

  backend.add_sign_out(edit router, database)
  router.background(() => account_mail.send_links(database))
  router.background(() => reminders.send_all())
}

// Says who sent each request.
pub fn identify(request: backend.Credentials) -> backend.Identity {
  backend.identify(request, database.members())
}
