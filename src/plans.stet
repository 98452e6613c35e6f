// Planning a dryer's next loading. Preparations belong to the dryer, so none of this touches them.
import calls { Edit, Seen }
import server/backend { Tx }
import ../share/dryer { Name, Note }
import ../share/plan { Plan }
import ./access
import ./state { State }

export mutation add(edit db: State, edit tx: Tx, dryer_id: Text, batch: Name, at: Moment) {
  _ = access.dryer_to_supervise(db, tx.role, dryer_id)
  if db.plans.has(dryer_id) {
    fail calls.invalid("A loading is already planned for this dryer.")
  }

  check_time(at, tx.now)
  db.plans.insert(dryer_id, Plan { batch, at })
  db.add_to_history(edit tx, dryer_id, :planned(Plan { batch, at }))
}

// allow(mass-assignment): A supervisor chooses all of a plan.
export mutation change(
  edit db: State,
  edit tx: Tx,
  dryer_id: Text,
  edited: Edit<Plan>,
  reason: Note = "",
) -> Plan {
  access.check_supervises(tx.role)
  was = access.plan(db, dryer_id)
  plan = edited.over(was)
  if plan == was { return plan }
  if plan.at != was.at { check_time(plan.at, tx.now) }
  db.plans.put(dryer_id, plan)
  db.add_to_history(edit tx, dryer_id, :plan_changed(was, plan, reason))
  plan
}

// allow(mass-assignment): The plan that was seen is only compared.
export mutation cancel(
  edit db: State,
  edit tx: Tx,
  dryer_id: Text,
  seen: Seen<Plan>,
  reason: Note = "",
) {
  access.check_supervises(tx.role)
  plan = access.plan(db, dryer_id)
  seen.check_unchanged(plan)
  db.plans.remove(dryer_id)
  db.add_to_history(edit tx, dryer_id, :called_off(plan, reason))
}

fn check_time(at: Moment, now: Moment) {
  claim succeeds == (now < at <= now + 8_784h)

  if at <= now {
    fail calls.invalid("That time has already passed.", field: "at")
  }

  if at > now + 366 * 24h {
    fail calls.invalid("That's more than a year away.", field: "at")
  }
}
