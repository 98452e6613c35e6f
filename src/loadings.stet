// Recording that a dryer has been loaded.
import calls { Seen }
import server/backend { Tx }
import server/store
import ../share/dryer { Step }
import ../share/loading { Loading }
import ../share/plan { Plan }
import ../share/preparation { Completion, Preparation }
import ../share/readiness
import ../share/sequence { Standing }
import ./access
import ./state { State }

// What the person who presses the button is signing for.
pub data Clearance { plan: Plan, preparations: List<Preparation> }

// Returns the loading's id. The steps are judged when the press arrives, and have to be the ones
// that were on the screen. So a slow network can cost a loading, but can't let one through.
// allow(mass-assignment): What was seen is only compared.
export mutation record(edit db: State, edit tx: Tx, dryer_id: Text, seen: Seen<Clearance>) -> Text {
  dryer = access.dryer(db, dryer_id)
  plan = access.plan(db, dryer_id)
  preparations = db.preparations(dryer_id, dryer)
  check_ready(preparations, tx.now)
  seen.check_unchanged(Clearance { plan, preparations })

  id = tx.new_id()
  loading = Loading { dryer_name: dryer.name, plan, preparations, signed: db.signature(tx) }
  db.loadings.insert((dryer_id, id), loading)
  db.plans.remove(dryer_id)
  use_up(edit db.completions, dryer_id, dryer.steps)
  db.add_to_history(edit tx, dryer_id, :loaded(plan.batch, id))
  id
}

fn use_up(edit completions: store.Table<(Text, Text), Completion>, dryer_id: Str, steps: [Step]) {
  claim every step in steps { completions.row((dryer_id, step.id)) is none }
  claim every key: (Text, Text) {
    identical(completions.row(key), (old completions).row(key))
      or (key.0 == dryer_id and completions.row(key) is none)
  }

  for step in steps { completions.remove((dryer_id, step.id)) }
}

// The rules would all hold if every loading were refused, so this claims exactly when one isn't.
fn check_ready(preparations: [Preparation], now: Moment) {
  claim succeeds
    == (preparations.size > 0
      and every it in preparations { it.counts_at(now) }
      and sequence.is_kept(preparations))

  if preparations.is_empty() {
    fail calls.invalid("Loading wasn't recorded. The checklist is empty.")
  }

  if not readiness.is_ready_at(preparations, now) {
    problems = sequence.standings(preparations).filter_map(it => problem_with(it, now))
    fail calls.invalid("Loading wasn't recorded. {problems.join(" ")}")
  }
}

fn problem_with(standing: Standing, now: Moment) -> Text? {
  name = standing.step().details.name
  match standing.status_at(now) {
    :valid => none
    :not_done => "{name} hasn't been done."
    :rejected => "{name} was rejected."
    :misdated => "{name} is dated in the future."
    :expired => "{name} has expired."
    :out_of_sequence => "{name} is out of sequence."
    :unverified => "{name} isn't verified."
  }
}
