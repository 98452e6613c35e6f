// Recording that a step has been done, correcting that entry, and a colleague's verdict on it. Each
// call says which work was on the screen, so nobody acts on a repeat or a correction that they
// haven't seen.
import calls { Seen }
import server/backend { Tx }
import ../share/dryer { Note, Step, Wording }
import ../share/preparation { Completion, Preparation, Reason, Rejection, Report, Work }
import ./access
import ./state { State }

// What the person who records a step is signing for.
pub data Assignment { wording: Wording, replaces: Work? }

const corrected_since = "This entry has been corrected since you saw it. Check it again."

// This tells a correction from a repeat. A correction keeps its entry's signature, and a repeat is
// signed afresh.
fn is_same_entry(seen: Work?, current: Work?) -> Bool { seen?.signed == current?.signed }

// With no `finished_at`, the step was finished just now.
export mutation record(
  edit db: State,
  edit tx: Tx,
  dryer_id: Text,
  step_id: Text,
  seen: Seen<Assignment>,
  finished_at: Moment? = none,
  note: Note = "",
) {
  current = access.preparation(db, dryer_id, step_id)
  (wording, replaces) = (current.step.details.wording(), current.completion?.work)
  message = if seen.value.replaces == replaces {
    "This step has been edited since you saw it. Check it again."
  } else if is_same_entry(seen.value.replaces, replaces) {
    corrected_since
  } else {
    "Someone has just recorded this step."
  }

  seen.check_unchanged(Assignment { wording, replaces }, message: message)
  if finished_at is some(at) {
    check_finish(current, at, tx.now)
    check_not_loaded_since(db, dryer_id, at, tx.now)
  }

  work = Work {
    attempt: (replaces?.attempt else 0) + 1,
    finished_at: finished_at else tx.now,
    life: current.step.details.life,
    note,
    signed: db.signature(tx),
    wording,
    first_report: none,
    colleague_finished_at: colleagues_finish(current, tx.user_id),
  }

  db.completions.put((dryer_id, step_id), Completion { work })
  db.add_to_history(edit tx, dryer_id, :recorded(current.step.details.name, work))
}

// Returns when the colleague's work that this person's new entry would replace was finished.
fn colleagues_finish(current: Preparation, user_id: Str) -> Moment? {
  Completion { work, review } = try current.completion
  if review is :rejected(_) { return none }
  if work.signed.user_id == user_id { work.colleague_finished_at } else { work.finished_at }
}

fn check_finish(current: Preparation, at: Moment, now: Moment) {
  // This is exactly when an earlier time is taken, so a wrong entry can always be corrected.
  claim succeeds
    == (at <= now < at + current.step.details.life.duration()
      and (current.completion is not some(done)
        or done.review is :rejected(_)
        or at > done.work.finished_at))

  check_alive(at, current.step.details.life.duration(), now)
  check_later(at, current.span()?.from)
}

// Otherwise a colleague could enter the same work again, for whoever did it to verify.
fn check_later(at: Moment, replaced: Moment?) {
  if replaced is some(earlier) and at <= earlier {
    fail calls.invalid(
      "This step is already recorded for that time or later.",
      field: "finished_at",
    )
  }
}

fn check_alive(finished_at: Moment, life: Duration, now: Moment) {
  if finished_at > now {
    fail calls.invalid("That time hasn't come yet.", field: "finished_at")
  }

  if finished_at + life <= now {
    fail calls.invalid("Work from that long ago has already expired.", field: "finished_at")
  }
}

fn check_not_loaded_since(db: State, dryer_id: Str, at: Moment, now: Moment) {
  is_before_last = db.last_loading(dryer_id) is some((_, loading)) and at <= loading.signed.at
  if is_before_last or db.has_loading_dated(dryer_id, at, now) {
    fail calls.invalid("The dryer has been loaded since that time.", field: "finished_at")
  }
}

// A time that's left alone isn't judged again, so the note of expired work can be corrected too.
export mutation correct(
  edit db: State,
  edit tx: Tx,
  dryer_id: Text,
  step_id: Text,
  seen: Seen<Work>,
  report: Report,
) {
  claim if succeeds {
    db.completions.row((dryer_id, step_id))?.work.report() == report
  }

  claim if report == seen.value.report() { identical(db, old db) }

  current = access.preparation(db, dryer_id, step_id)
  access.check_may_correct(tx.user_id, current)
  was = work_that_was_seen(current, seen)
  if report == was.report() { return }
  if report.finished_at != was.finished_at {
    check_corrected_finish(current.step, was, report.finished_at, tx.now)
    check_not_loaded_since(db, dryer_id, report.finished_at, tx.now)
  }

  work = Work {
    ..was,
    finished_at: report.finished_at,
    note: report.note,
    first_report: was.first_report else was.report(),
  }

  db.completions.put((dryer_id, step_id), Completion { work })
  name = current.signed_wording().name
  db.add_to_history(edit tx, dryer_id, :corrected(name, was.report(), work))
}

fn check_corrected_finish(step: Step, work: Work, at: Moment, now: Moment) {
  claim succeeds
    == (at <= now < at + work.life.duration()
      and now < at + step.details.life.duration()
      and at <= work.signed.at
      and (work.colleague_finished_at is not some(replaced) or at > replaced))

  check_alive(at, work.life_under(step).duration(), now)
  check_later(at, work.colleague_finished_at)

  // The entry keeps its moment, and work can't be recorded before it's finished.
  if at > work.signed.at {
    fail calls.invalid(
      "That's after you made this entry. Repeat the step instead.",
      field: "finished_at",
    )
  }
}

export mutation verify(
  edit db: State,
  edit tx: Tx,
  dryer_id: Text,
  step_id: Text,
  seen: Seen<Work>,
) {
  // A verification is for the very entry, time and note that the verifier's page sent.
  claim if succeeds {
    (old db).completions.row((dryer_id, step_id))?.work == seen.value
      and db.completions.row((dryer_id, step_id))?.work == seen.value
  }

  standing = access.standing(db, dryer_id, step_id)
  current = standing.preparation
  work = work_that_was_seen(current, seen)
  access.check_may_verify(tx.user_id, standing, tx.now)
  db.completions.put((dryer_id, step_id), Completion { work, review: :verified(db.signature(tx)) })
  db.add_to_history(edit tx, dryer_id, :verified(current.signed_wording().name, work))
}

// Anyone may do this, even to their own work or after it's verified, since it can only hold a
// loading back.
export mutation reject(
  edit db: State,
  edit tx: Tx,
  dryer_id: Text,
  step_id: Text,
  seen: Seen<Work>,
  reason: Reason,
) {
  current = access.preparation(db, dryer_id, step_id)
  work = work_that_was_seen(current, seen)
  if current.status_at(tx.now) is :rejected {
    fail calls.invalid("That has already been rejected.")
  }

  rejection = Rejection { reason, signed: db.signature(tx) }
  db.completions.put((dryer_id, step_id), Completion { work, review: :rejected(rejection) })
  name = current.signed_wording().name
  db.add_to_history(edit tx, dryer_id, :rejected(name, work, reason), step_id: step_id)
}

fn work_that_was_seen(current: Preparation, seen: Seen<Work>) -> Work {
  work =
    current.completion?.work else fail calls.invalid("That work no longer counts for this step.")
  message = if is_same_entry(seen.value, work) {
    corrected_since
  } else {
    "This step has been repeated since you saw it. Check it again."
  }

  seen.check_unchanged(work, message: message)
  work
}
