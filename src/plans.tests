import server/scenarios { move_clock }
import ./crew
import ./main { play }

with scenarios

test "a loading is planned once, for a time that makes sense" {
  play(() => {
    site = crew.set_up()
    now = site.board().now
    expect site.sam.send(Server.plans.add(site.dryer, "B-1", now - 1m)) fails e
      and e.message == "That time has already passed."
    expect site.sam.send(Server.plans.add(site.dryer, "B-1", now + 9_000h)) fails e
      and e.message == "That's more than a year away."

    plan = site.plan("14:00")
    expect site.sam.send(Server.plans.add(site.dryer, "B-2", now + 1h)) fails e
      and e.message == "A loading is already planned for this dryer."
    expect site.board().plan == plan
  })
}

test "an operator can't plan, move or cancel a loading" {
  play(() => {
    site = crew.set_up()
    plan = site.plan("14:00")
    for reply in [
      site.ann.post_call(Server.plans.add(site.dryer, "B-2", plan.at)),
      site.ann.post_call(Server.plans.change(site.dryer, Edit.of(plan, Plan {
        ..plan,
        batch: "B-2",
      }))),
      site.ann.post_call(Server.plans.cancel(site.dryer, Seen.of(plan))),
    ] {
      expect reply.status() == 403 and reply.contains("Only a supervisor can do that.")
    }
  })
}

test "a plan that has been moved can't be moved back or canceled from a screen that's behind" {
  play(() => {
    site = crew.set_up()
    first = site.plan("14:00")
    later = Plan { ..first, at: first.at + 2h }
    _ = site.sam.send(Server.plans.change(site.dryer, Edit.of(first, later)))
    expect site.sam.send(Server.plans.change(site.dryer, Edit.of(first, first))) fails e
      and e.code == "changed_elsewhere"
    expect site.sam.send(Server.plans.cancel(site.dryer, Seen.of(first))) fails e
      and e.code == "changed_elsewhere"
  })
}

test "an overdue plan's batch can be corrected, and canceling it keeps the preparations" {
  play(() => {
    site = crew.set_up()
    plan = site.plan("10:00")
    site.complete("Cleaning")
    move_clock(2h)
    expect site.sam.send(Server.plans.change(site.dryer, Edit.of(plan, Plan {
      ..plan,
      at: plan.at + 30m,
    }))) fails e and e.message == "That time has already passed."

    corrected =
      site.sam.send(Server.plans.change(site.dryer, Edit.of(plan, Plan { ..plan, batch: "B-2" })))
    site.sam.send(Server.plans.cancel(site.dryer, Seen.of(corrected)))
    expect site.board().plan is none and site.status("Cleaning") is :valid
  })
}
