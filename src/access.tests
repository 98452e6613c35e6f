import server/access_test { Customer }
import server/scenarios { anonymous }
import server/two_worlds
import ./account { signed_in }
import ./main { play }
import ./people { invited }

// Everyone at the site works on the same dryers, so this checks the roles, and that nobody gets in
// without an account. It finds each export by itself.
test "each route is only for the roles that may use it" with scenarios {
  set_time_limit(5m)
  access_test.run(play, set_up_users, [:shared("/*")])
}

// The test above lets a `:shared` route send anything. This one plays a scene twice, changing only
// a secret, and fails if any route then sends an outsider something different.
test "an operator can't tell what a colleague's email address is" with scenarios {
  set_time_limit(5m)
  two_worlds.run(play, worlds => {
    (admin, (bo, _)) = (signed_in("admin"), invited("bo"))
    _ = worlds.secretly_either(
      owner: admin,
      outsiders: [bo, anonymous()],
      () => admin.post_call(Server.people.invite("Ann", "ann@example.com", :operator)),
      () => admin.post_call(Server.people.invite("Ann", "amy@example.com", :operator)),
    )
  })
}

// List what a lower role may use after `except`, so that a route that's added later is refused too.
const only_for_admins = """
  /_calls/people/* except /_calls/people/list /_calls/people/invite /_calls/people/withdraw
  /_calls/people/set_disabled
  """

const only_for_supervisors = """
  /_calls/* except /_calls/account/* /_calls/reset/* /_calls/session /_calls/sign_out
  /_calls/dryers/one /_calls/boards/* /_calls/work/* /_calls/loadings/*
  /_calls/records/* /_calls/history/*
  """

const only_with_an_account = """
  /_calls/* except /_calls/account/sign_in /_calls/reset/* /_calls/session /_calls/sign_out
  """

// This is called for each of two operators, on one server.
fn set_up_users(name: Str) -> Customer {
  (admin, (operator, _)) = (signed_in("admin"), invited(name))
  (supervisor, _) = invited("boss-{name}", :supervisor)
  (leaver, leaver_id) = invited("left-{name}", :supervisor)
  admin.send(Server.people.set_disabled(leaver_id, true))
  Customer {
    people: [copy operator],
    staff: [admin, copy supervisor],
    refused: [
      (leaver, only_with_an_account),
      (operator, only_for_supervisors),
      (supervisor, only_for_admins),
    ],
  }
}
