import server/access_test { Customer }
import server/scenarios { anonymous }
import server/two_worlds
import ./account { signed_in }
import ./main { play }
import ./people { address_of, invited }

// Everyone works on one company's data, so this tests the roles. It finds each export by itself.
test "each role is refused the routes that aren't for it" with scenarios {
  set_time_limit(5m)
  access_test.run(play, set_up_users, [:shared("/_calls/reset/*"), :shared("/_calls/reviews/list")])
}

// This plays a scene twice, changing only a secret, and fails if any route then sends an outsider
// something different.
test "only an administrator can tell who has been invited" with scenarios {
  set_time_limit(5m)
  two_worlds.run(play, worlds => {
    (admin, (bo, _)) = (signed_in("admin"), invited("bo"))
    _ = worlds.secretly_either(
      owner: admin,
      outsiders: [bo, anonymous()],
      () => admin.post_call(Server.people.invite("Ann", address_of("ann"), :manager)),
      () => admin.post_call(Server.people.invite("Ann", address_of("amy"), :manager)),
    )
  })
}

// What a role may use is listed after `except`, so that a route that's added later is refused too.
const not_for_security = """
  /_calls/* except /_calls/account/* /_calls/reset/* /_calls/session /_calls/sign_out
  /_calls/reviews/list /_calls/flags/list /_calls/flags/decide
  """

// This is called for each of two managers, on one server.
fn set_up_users(name: Str) -> Customer {
  ((manager, _), (signed_out, _), admin) =
    (invited(name), invited("old-{name}"), signed_in("admin"))
  expect signed_out.post("/_calls/sign_out", "").status() == 204
  ((security, _), (leaver, leaver_id)) =
    (invited("security-{name}", :security), invited("left-{name}", :admin))
  Customer {
    people: [manager],
    staff: [copy admin, copy security],
    staff_only: [
      "/_calls/people/*", "/_calls/employees/*", "/_calls/imports/*", "/_calls/reviews/forecast",
      "/_calls/reviews/start", "/_calls/reviews/close",
    ],
    refused: [(signed_out, "/_calls/account/me"), (security, not_for_security)],
    leavers: [(leaver, admin.new_call(Server.people.set_disabled(leaver_id, true)))],
  }
}
