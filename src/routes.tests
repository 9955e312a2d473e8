import server/access_test { Customer }
import server/scenarios { anonymous }
import server/two_worlds
import ../share/comparison { Policy }
import ./account { signed_in }
import ./flags
import ./helpers/directory { headings, import_file }
import ./helpers/reviewing { deciding, starting }
import ./main { play }
import ./people { address_of, invited }
import ./privacy { pry }

// This finds each export by itself.
test "each route keeps managers apart, and refuses the roles that it isn't for" with scenarios {
  set_time_limit(5m)
  access_test.run(play_with_review, set_up_users, [
    :shared("/_calls/reset/*"),
    :shared("/_calls/reviews/list"),
  ])
}

// Each of the test's two managers has one report, whose systems nobody else holds.
fn play_with_review(scene: fn()) {
  play(() => {
    var file = headings
    for name in access_test.names {
      file.add("Manager,{name}@example.com,Sales,Rep,,\n")
      file.add("Report of {name},report-{name}@example.com,Sales,Rep,{name}@example.com,")
      for number in 1..=6 { file.add("{name} system {number};") }
      file.add("\n")
    }

    admin = signed_in("admin")
    import_file(admin, file)
    _ = admin.send(starting("Spring review", policy: Policy { least_peers: 1 }))
    scene()
  })
}

// What a role may use is listed after `except`, so that a route that's added later is refused too.
const not_for_managers = """
  /_calls/* except /_calls/account/* /_calls/reset/* /_calls/session /_calls/sign_out
  /_calls/reviews/list /_calls/reviews/one /_calls/flags/list /_calls/flags/one /_calls/flags/decide
  /_calls/queue/mine
  """

const not_for_security = not_for_managers + " /_calls/removals/* /_calls/approvals/*"

// This is called for each of the two managers, on one server.
fn set_up_users(name: Str) -> Customer {
  ((manager, _), (signed_out, _), admin) =
    (invited(name), invited("old-{name}"), signed_in("admin"))
  expect signed_out.post("/_calls/sign_out", "").status() == 204
  ((security, _), (leaver, leaver_id)) =
    (invited("security-{name}", :security), invited("left-{name}", :admin))

  numbers = manager.send(Server.flags.list(1)).map(flag => flag.number)
  _ = manager.send(Server.flags.one(1, numbers[0]))
  manager.send(deciding(numbers[0], :withdraw, reason: "So says {name}."))
  Customer {
    people: [manager],
    staff: [copy admin, copy security],
    staff_only: [
      "/_calls/people/*", "/_calls/employees/*", "/_calls/imports/*", "/_calls/reviews/forecast",
      "/_calls/reviews/start", "/_calls/reviews/close", "/_calls/removals/*", "/_calls/holdings/*",
      "/_calls/reviewers/*", "/_calls/approvals/*",
    ],
    refused: [
      (signed_out, "/_calls/account/me"),
      (invited("idle-{name}").0, not_for_managers),
      (security, not_for_security),
    ],
    leavers: [(leaver, admin.new_call(Server.people.set_disabled(leaver_id, true)))],
  }
}

// These play a scene twice, changing only a secret, and fail if any route then sends an outsider
// something different.
test "only an administrator can tell who has been invited" with scenarios {
  set_time_limit(5m)
  two_worlds.run(play, worlds => {
    (admin, (bo, _)) = (signed_in("admin"), invited("bo"))
    _ = worlds.secretly_either(
      owner: admin,
      outsiders: [bo, anonymous()],
      () => admin.post_call(Server.people.invite("Ann", address_of("ann"), :manager)),
      () => admin.post_call(Server.people.invite("Ann", address_of("amy"), :manager)),
    )
    for outsider in [bo, anonymous()] { pry(outsider) }
  })
}

test "a manager can't tell how a flag was decided unless they were asked, even if it's their own"
    with scenarios {
  set_time_limit(5m)
  two_worlds.run(play_with_review, worlds => {
    (asked, _) = invited("avocet")
    _ = worlds.secretly(
      owner: asked,
      outsiders: [invited("bittern").0, invited("report-avocet").0, anonymous()],
      () => asked.post_call(deciding(1, :withdraw)),
    )
  })
}
