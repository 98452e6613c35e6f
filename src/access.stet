// Who may do what. Everyone with an account may see everything but email addresses, so this only
// decides who may change what.
import calls
import ../share/dryer { Dryer }
import ../share/plan { Plan }
import ../share/preparation { Preparation }
import ../share/sequence { Standing }
import ./roles { Role }
import ./state { State }

pub fn supervises(rank: Int) -> Bool { rank >= Role.supervisor.rank() }

pub fn check_supervises(rank: Int) {
  if not supervises(rank) { fail calls.forbidden("Only a supervisor can do that.") }
}

pub fn dryer(db: State, id: Str) -> Dryer {
  db.dryers.get(id) else fail calls.not_found("There's no such dryer.")
}

pub fn dryer_to_supervise(db: State, rank: Int, id: Str) -> Dryer {
  check_supervises(rank)
  dryer(db, id)
}

pub fn plan(db: State, dryer_id: Str) -> Plan {
  db.plans.get(dryer_id)
    else fail calls.invalid("No loading is planned. It may just have been recorded or canceled.")
}

pub fn position_of_step(of: Dryer, step_id: Str) -> Size {
  of.steps.find_where(step => step.id == step_id)
    else fail calls.not_found("That step is no longer on the checklist.")
}

pub fn preparation(db: State, dryer_id: Str, step_id: Str) -> Preparation {
  found = dryer(db, dryer_id)
  step = found.steps[position_of_step(found, step_id)]
  Preparation { step, completion: db.completions.get((dryer_id, step_id)) }
}

pub fn standing(db: State, dryer_id: Str, step_id: Str) -> Standing {
  found = dryer(db, dryer_id)
  sequence.standings(db.preparations(dryer_id, found))[position_of_step(found, step_id)]
}

pub fn check_may_verify(user_id: Str, current: Standing, now: Moment) {
  // The server takes a verification exactly when the page offers one.
  claim succeeds == current.awaits_verification_by(user_id, now)

  if current.preparation.completion?.work.signed.user_id == user_id {
    fail calls.forbidden("You can't verify your own step. Ask a colleague.")
  }

  match current.status_at(now) {
    :unverified => {}
    :valid => fail calls.invalid("Someone has already verified that.")
    :rejected => fail calls.invalid("That has been rejected, so it has to be repeated.")
    :expired => fail calls.invalid("That has expired, so it has to be repeated.")
    :misdated => fail calls.invalid("That is dated in the future, so it has to be repeated.")
    :out_of_sequence => fail calls.invalid("That is out of sequence, so it can't be verified.")
    :not_done => fail calls.invalid("That hasn't been done yet.")
  }
}

pub fn check_may_correct(user_id: Str, current: Preparation) {
  // The server lets someone correct an entry exactly when the page offers that.
  claim succeeds == current.may_be_corrected_by(user_id)

  done = current.completion else fail calls.invalid("That work no longer counts for this step.")
  if done.work.signed.user_id != user_id {
    fail calls.forbidden("Only whoever made an entry can correct it.")
  }

  match done.review {
    :pending => {}
    :verified(_) => fail calls.invalid("That has been verified, so it can't be corrected.")
    :rejected(_) => fail calls.invalid("That has been rejected, so it can't be corrected.")
  }
}
