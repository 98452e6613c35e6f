// A supervisor's changes to the list of steps that a dryer needs.
import calls { Edit, Seen }
import server/backend { Tx, User }
import ../share/dryer { Dryer, Step, StepDetails }
import ../share/links
import ./access
import ./naming
import ./state { State }

export mutation add_step(edit db: State, edit tx: Tx, dryer_id: Text, details: StepDetails) {
  var dryer = access.dryer_to_supervise(db, tx.role, dryer_id)
  step = Step { id: tx.new_id(), details: with_tidy_links(details) }
  if dryer.steps.any(it => it.id == step.id) { panic("the store never gives out an id twice") }
  check_name_is_free(dryer, step)
  dryer.steps.push(step)
  check_links(dryer, step)
  db.dryers.put(dryer_id, dryer)
  followed = links.followed_by(dryer.steps, [step.details])
  db.add_to_history(edit tx, dryer_id, :step_added(step.details), followed: followed)
}

export mutation change_step(
  edit db: State,
  edit tx: Tx,
  dryer_id: Text,
  step_id: Text,
  change: Edit<StepDetails>,
) -> StepDetails {
  var dryer = access.dryer_to_supervise(db, tx.role, dryer_id)
  at = access.position_of_step(dryer, step_id)
  was = dryer.steps[at].details
  details = with_tidy_links(change.over(was))
  if details == was { return details }
  step = Step { id: step_id, details }
  check_name_is_free(dryer, step)
  unlinked = links.names_of(dryer.steps, was.follows.filter(id => not details.follows.has(id)))

  // The rule that the history has each link that's taken away rests on these.
  prove if dryer.has_distinct_ids() {
    every it in dryer.steps { it.id != step_id or it.details == was }
  }

  prove every it in dryer.steps {
    if was.follows.has(it.id) and not details.follows.has(it.id) { unlinked.has(it.details.name) }
  }

  dryer.steps[at] = step
  check_links(dryer, step)
  db.dryers.put(dryer_id, dryer)
  followed = links.followed_by(dryer.steps, [was, details])
  db.add_to_history(edit tx, dryer_id, :step_changed(was, details), followed: followed)
  if not unlinked.is_empty() {
    db.add_to_history(edit tx, dryer_id, :links_removed(details.name, unlinked))
  }

  details
}

export mutation remove_step(edit db: State, edit tx: Tx, dryer_id: Text, seen: Seen<Step>) {
  var dryer = access.dryer_to_supervise(db, tx.role, dryer_id)
  removed = dryer.steps.remove(access.position_of_step(dryer, seen.value.id))
  seen.check_unchanged(removed)
  check_nothing_follows(dryer, removed)
  db.completions.remove((dryer_id, removed.id))
  db.dryers.put(dryer_id, dryer)
  db.add_to_history(edit tx, dryer_id, :step_removed(removed.details.name))
}

// Puts a step just above another, or last if `next_id` is none.
export mutation move_step(
  edit db: State,
  edit tx: Tx,
  dryer_id: Text,
  step_id: Text,
  next_id: Text?,
) {
  var dryer = access.dryer_to_supervise(db, tx.role, dryer_id)
  moved = dryer.steps.remove(access.position_of_step(dryer, step_id))
  at = if next_id is some(id) { access.position_of_step(dryer, id) } else { dryer.steps.size }
  dryer.steps.insert(at, moved)
  db.dryers.put(dryer_id, dryer)
  db.add_to_history(edit tx, dryer_id, :step_moved(moved.details.name))
}

fn check_name_is_free(dryer: Dryer, step: Step) {
  if dryer.steps.any(
    it => it.id != step.id and naming.are_alike(it.details.name, step.details.name)
  ) {
    fail calls.invalid("Another step has that name.", field: "name")
  }
}

// The order in which the boxes were ticked is no change to a step.
fn with_tidy_links(details: StepDetails) -> StepDetails {
  StepDetails { ..details, follows: Set.of(details.follows).into_list().sorted() }
}

// The dryer already has the step as it's to be saved.
fn check_links(dryer: Dryer, step: Step) {
  if not step.details.follows.all(id => dryer.steps.any(it => it.id == id)) {
    fail calls.invalid("A step that it must follow is no longer on the checklist.")
  }

  if links.in_turn(dryer.steps) is none {
    fail calls.invalid("That would make a step follow itself.")
  }
}

fn check_nothing_follows(dryer: Dryer, step: Step) {
  followers = dryer.steps.filter(it => it.details.follows.has(step.id))
  if followers.is_empty() { return }
  reasons = followers.map(it => "{it.details.name} must follow it.")
  fail calls.invalid("{step.details.name} can't be removed. {reasons.join(" ")}")
}
