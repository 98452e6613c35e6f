import calls { Edit, Seen }
import server/access_test { Customer }
import server/scenarios { TestClient, anonymous }
import server/two_worlds
import ../share/dryer { Life, StepDetails }
import ./account { signed_in }
import ./crew
import ./main { play }
import ./people { invited }
import ./plans
import ./dryers
import ./checklists

// Everyone at the site works on the same dryers, so this checks the roles, and that nobody gets in
// without an account. It finds each export by itself.
test "each route is only for the roles that may use it" with scenarios {
  set_time_limit(5m)
  access_test.run(play, set_up_users, [:shared("/*")])
}

// The test above lets a `:shared` route send anything. This one plays a scene twice, changing only
// a secret, and fails if any route then sends an outsider something different.
test "an operator can't tell what a colleague's email address is" with scenarios {
  set_time_limit(15m)
  two_worlds.run(play, worlds => {
    (admin, site) = (signed_in("admin"), crew.set_up())
    plan = site.plan("12:00")
    site.complete_all()
    _ = worlds.secretly_either(
      owner: admin,
      outsiders: [copy site.bo, anonymous()],
      () => admin.post_call(Server.people.invite("Cy", "cy@example.com", :operator)),
      () => admin.post_call(Server.people.invite("Cy", "cyril@example.com", :operator)),
    )

    // The test finds most calls by itself, but not these.
    _ = site.bo.post_call(Server.plans.change(site.dryer, Edit.of(plan, plan)))
    _ = site.bo.post_call(Server.plans.cancel(site.dryer, Seen.of(plan)))
    _ = site.bo.send(site.loading())
  })
}

// List what a lower role may use after `except`, so that a route that's added later is refused too.
const only_for_admins = """
  /_calls/people/* except /_calls/people/list /_calls/people/invite /_calls/people/withdraw
  /_calls/people/set_disabled
  """

const only_for_supervisors = """
  /_calls/* except /_calls/account/* /_calls/reset/* /_calls/session /_calls/sign_out
  /_calls/dryers/one /_calls/boards/* /_calls/work/* /_calls/loadings/*
  /_calls/records/* /_calls/history/*
  """

const only_with_an_account = """
  /_calls/* except /_calls/account/sign_in /_calls/reset/* /_calls/session /_calls/sign_out
  """

// This is called for each of two operators, on one server.
fn set_up_users(name: Str) -> Customer {
  (admin, (operator, _)) = (signed_in("admin"), invited(name))
  (supervisor, _) = invited("boss-{name}", :supervisor)
  (leaver, leaver_id) = invited("left-{name}", :supervisor)
  admin.send(Server.people.set_disabled(leaver_id, true))
  set_up_dryer(supervisor, operator, name)
  Customer {
    people: [copy operator],
    staff: [admin, copy supervisor],
    refused: [
      (leaver, only_with_an_account),
      (operator, only_for_supervisors),
      (supervisor, only_for_admins),
    ],
  }
}

// With real ids to use, a refusal can only be for the caller's role.
fn set_up_dryer(supervisor: TestClient, operator: TestClient, name: Str) {
  dryer = supervisor.send(Server.dryers.add("Dryer of {name}"))
  for step in ["Cleaning", "Leak test"] {
    details = StepDetails { name: step, life: Life { amount: 4 } }
    supervisor.send(Server.checklists.add_step(dryer, details))
  }

  site = crew.Crew { sam: supervisor, ann: operator, bo: supervisor, dryer }
  steps = site.steps()
  site.rename_step("Cleaning", "Washing")
  supervisor.send(Server.checklists.move_step(dryer, steps[1].id, steps[0].id))
  _ = supervisor.send(Server.dryers.add("Copy for {name}", dryer))

  _ = site.plan("12:00")
  for step in site.steps() {
    site.complete(step.details.name, finished_at: crew.monday("08:00"))
  }

  _ = operator.send(site.loading())
  _ = site.plan("14:00")
  site.ann.send(site.recording("Washing"))
  site.ann.send(site.correcting("Washing", note: "Rinsed twice"))
}
