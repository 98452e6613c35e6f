// The rules about how saved rows may change. `State.rules` holds every change to each of them, in
// this order. An entry is the `Work` in a completion.
import server/saved_state { Tx }
import ../share/dryer { Step }
import ../share/event { Event }
import ../share/preparation { Completion, Signature, Work }
import ../share/readiness
import ../share/sequence
import ./naming
import ./roles { Role }
import ./state { State }

// ## Names

// The one exception is an admin whom the server's settings add, since that's the way back in when
// no admin can sign in. That change is their own, which an invitation never is. This isn't an
// invariant, because saved accounts may already share a name.
pub fn new_names_are_free(before: State, after: State, tx: Tx) -> Bool {
  after.names.all_changes(before.names, (id, was, changed) => {
    name = changed else return true
    if was is none and id == tx.user_id and tx.role >= Role.admin.rank() { return true }
    after.names.all()
      .to_list()
      .all(((other, held)) => other == id or not naming.are_alike(held, name))
  })
}

// ## Every entry

// With the `where` on Completion, this also means that nobody verifies their own step.
pub fn completions_are_signed(before: State, after: State, tx: Tx) -> Bool {
  after.completions.all_changes(before.completions, (_, was, changed) => {
    completion = changed else return true
    if not is_same_entry(was, completion.work) {
      return is_by_caller(completion.work.signed, before, tx)
    }

    match completion.review {
      :pending => true
      :verified(signed) => is_by_caller(signed, before, tx)
      :rejected(rejection) => is_by_caller(rejection.signed, before, tx)
    }
  })
}

pub fn new_work_has_its_steps_life(before: State, after: State) -> Bool {
  after.completions.all_changes(before.completions, (key, was, changed) => {
    work = changed?.work else return true
    if is_same_entry(was, work) { return true }
    dryer = before.dryers.get(key.0) else return false
    dryer.steps.any(step => step.id == key.1 and step.details.life == work.life)
  })
}

pub fn new_work_has_its_steps_wording(before: State, after: State) -> Bool {
  after.completions.all_changes(before.completions, (key, was, changed) => {
    work = changed?.work else return true
    if is_same_entry(was, work) { return true }
    (some(dryer), some(wording)) = (before.dryers.get(key.0), work.wording) else return false
    dryer.steps.any(step => {
      step.id == key.1
        and step.details.name == wording.name
        and step.details.procedure == wording.procedure
    })
  })
}

// This works out the lives for itself, so a slip in `Preparation.span` can't pass it too.
pub fn only_live_work_is_signed(before: State, after: State, tx: Tx) -> Bool {
  after.completions.all_changes(before.completions, (key, was, changed) => {
    completion = changed else return true
    if completion.review is :rejected(_) { return true }
    work = completion.work
    if is_correction(was, work) and keeps_its_time(was, work) { return true }
    dryer = before.dryers.get(key.0) else return false
    work.finished_at <= tx.now < work.finished_at + work.life.duration()
      and dryer.steps.any(step => {
        step.id == key.1 and tx.now < work.finished_at + step.details.life.duration()
      })
  })
}

// Otherwise a rejection or a verifier could be wiped out by removing the entry and adding it again.
pub fn completions_stay(before: State, after: State) -> Bool {
  after.completions.all_changes(before.completions, (key, _, changed) => {
    changed is not none or not has_step(after, key) or was_loaded(before, after, key.0)
  })
}

// A completion that outlived its step would count for the next step to be given that id. This one
// is in `State.invariants`.
pub fn completions_have_steps(before: State, after: State) -> Bool {
  after.completions.all_changes(before.completions, (key, _, changed) => {
    changed is none or has_step(after, key)
  })
    and after.dryers.all_changes(before.dryers, (id, was, _) => {
      dryer = was else return true
      dryer.steps.all(
        step => has_step(after, (id, step.id)) or not after.completions.has((id, step.id))
      )
    })
}

fn has_step(db: State, key: (Text, Text)) -> Bool {
  db.dryers.get(key.0) is some(dryer) and dryer.steps.any(step => step.id == key.1)
}

// ## Repeats

pub fn new_work_is_unverified(before: State, after: State) -> Bool {
  after.completions.all_changes(before.completions, (_, was, changed) => {
    completion = changed else return true
    was?.work == completion.work or completion.review is :pending
  })
}

// The new entry may give the same finishing time, since that's how a wrong reading or a wrong
// account is put right. Nothing that's saved can show whether the work was really done again.
pub fn rejections_stand(before: State, after: State, tx: Tx) -> Bool {
  after.completions.all_changes(before.completions, (_, was, changed) => {
    (some(earlier), some(completion)) = (was, changed) else return true
    earlier.review is not :rejected(_)
      or (completion.work.attempt > earlier.work.attempt
        and is_by_caller(completion.work.signed, before, tx)
        and completion.review is :pending)
  })
}

// Work that's finished just now always passes, so a clock that was once wrong can't lock a step.
pub fn repeats_are_later(before: State, after: State, tx: Tx) -> Bool {
  after.completions.all_changes(before.completions, (_, was, changed) => {
    (some(earlier), some(work)) = (was, changed?.work) else return true
    if is_same_entry(was, work) { return true }
    is_later = work.finished_at == tx.now or work.finished_at > earlier.work.finished_at
    work.attempt == earlier.work.attempt + 1 and (is_later or earlier.review is :rejected(_))
  })
}

// A repeat overwrites its completion, so the new entry has to carry the time that
// `corrections_stay_after_colleagues` needs.
pub fn repeats_keep_colleagues_finish(before: State, after: State) -> Bool {
  after.completions.all_changes(before.completions, (_, was, changed) => {
    work = changed?.work else return true
    if is_same_entry(was, work) { return true }
    work.colleague_finished_at == match was {
      some(earlier) if earlier.review is :rejected(_) => none
      some(earlier) if earlier.work.signed.user_id != work.signed.user_id =>
        some(earlier.work.finished_at)
      else => was?.work.colleague_finished_at
    }
  })
}

// ## Corrections

pub fn only_makers_correct(before: State, after: State, tx: Tx) -> Bool {
  after.completions.all_changes(before.completions, (_, was, changed) => {
    (some(earlier), some(work)) = (was, changed?.work) else return true
    not is_correction(was, work)
      or (earlier.work.signed.user_id == tx.user_id and earlier.review is :pending)
  })
}

// The first report is also what marks an entry as corrected.
pub fn corrections_keep_first_report(before: State, after: State) -> Bool {
  after.completions.all_changes(before.completions, (_, was, changed) => {
    work = changed?.work else return true
    if was is some(earlier) and is_same_entry(was, work) {
      if work.report() == earlier.work.report() { return work == earlier.work }
      return work.first_report == (earlier.work.first_report else earlier.work.report())
    }

    work.first_report is none
  })
}

// Otherwise a colleague's work could be passed off as one's own, for them to verify.
pub fn corrections_stay_after_colleagues(before: State, after: State) -> Bool {
  after.completions.all_changes(before.completions, (_, was, changed) => {
    work = changed?.work else return true
    if not is_correction(was, work) or keeps_its_time(was, work) { return true }
    work.colleague_finished_at is not some(replaced) or work.finished_at > replaced
  })
}

// ## Verifications

// While an entry stays, it can only go from pending to verified, or from either to rejected. So
// there's no way to put another verifier in place of the first, even in two steps.
pub fn reviews_only_go_forward(before: State, after: State) -> Bool {
  after.completions.all_changes(before.completions, (_, was, changed) => {
    (some(earlier), some(completion)) = (was, changed) else return true
    if not is_same_entry(was, completion.work) { return true }
    match (earlier.review, completion.review) {
      (:pending, _) | (:verified(_), :rejected(_)) => true
      else => completion.review == earlier.review
    }
  })
}

pub fn only_work_in_sequence_is_verified(before: State, after: State) -> Bool {
  after.completions.all_changes(before.completions, (key, _, changed) => {
    if changed?.review is not some(:verified(_)) { return true }
    dryer = before.dryers.get(key.0) else return false
    standings = sequence.standings(before.preparations(key.0, dryer))
    standings.any(it => it.step().id == key.1 and it.is_in_sequence())
  })
}

// ## Loadings

// This compares the saved times for itself, so a slip in share/sequence.stet can't pass it too.
pub fn loadings_are_in_sequence(before: State, after: State) -> Bool {
  after.loadings.all_changes(before.loadings, (key, _, changed) => {
    if changed is none { return true }
    dryer = before.dryers.get(key.0) else return false
    dryer.steps.all(step => {
      step.details.follows.all(id => {
        before.completions.get((key.0, id)) is some(earlier)
          and before.completions.get((key.0, step.id)) is some(done)
          and earlier.work.finished_at < done.work.finished_at
      })
    })
  })
}

// This judges the dryer's saved checklist and completions, and the record has to be a true copy.
pub fn loadings_are_ready(before: State, after: State, tx: Tx) -> Bool {
  after.loadings.all_changes(before.loadings, (key, _, changed) => {
    loading = changed else return true
    dryer = before.dryers.get(key.0) else return false
    preparations = before.preparations(key.0, dryer)
    readiness.is_ready_at(preparations, tx.now)
      and loading.preparations == preparations
      and loading.dryer_name == dryer.name
      and before.plans.get(key.0) == loading.plan
      and is_by_caller(loading.signed, before, tx)
  })
}

pub fn loadings_use_up_work(before: State, after: State) -> Bool {
  after.loadings.all_changes(before.loadings, (key, _, _) => {
    dryer = before.dryers.get(key.0) else return true
    dryer.steps.all(step => not after.completions.has((key.0, step.id)))
  })
}

// The rules above judge each loading by the rows before the change, so two at once would both pass.
pub fn loadings_end_their_plans(before: State, after: State) -> Bool {
  after.loadings.all_changes(before.loadings, (key, _, _) => {
    not after.plans.has(key.0)
      and after.loadings.count_under(key.0) <= before.loadings.count_under(key.0) + 1
  })
}

// ## What comes after a loading

// Work that's finished just now always passes, so a clock that was once wrong can't lock a dryer.
pub fn new_work_follows_last_loading(before: State, after: State, tx: Tx) -> Bool {
  after.completions.all_changes(before.completions, (key, was, changed) => {
    work = changed?.work else return true
    (_, loading) = before.last_loading(key.0) else return true
    keeps_its_time(was, work) or work.finished_at == tx.now or work.finished_at > loading.signed.at
  })
}

// This goes by the times on the records, and not by their order. A loading that's dated in the
// future is left to the rule above, or a clock that was once a year fast would be felt for a year.
pub fn new_work_skips_no_loading(before: State, after: State, tx: Tx) -> Bool {
  after.completions.all_changes(before.completions, (key, was, changed) => {
    work = changed?.work else return true
    keeps_its_time(was, work)
      or work.finished_at == tx.now
      or not before.has_loading_dated(key.0, work.finished_at, tx.now)
  })
}

pub fn new_loadings_are_last(before: State, after: State) -> Bool {
  after.loadings.all_changes(before.loadings, (key, was, _) => {
    was is not none or before.last_loading(key.0) is not some((last, _)) or last.1 < key.1
  })
}

// A line belongs to the first loading with a greater id. If either were added out of order, a line
// could turn up on a record that's already been printed, or miss the loading that followed it.
pub fn history_and_loadings_are_in_order(before: State, after: State) -> Bool {
  after.history.all_changes(before.history, (key, was, _) => {
    was is not none or before.loadings.all().under(key.0).from(key).count() == 0
  })
    and after.loadings.all_changes(before.loadings, (key, was, _) => {
      was is not none or before.history.all().under(key.0).from(key).count() == 0
    })
}

// ## History

pub fn history_is_signed(before: State, after: State, tx: Tx) -> Bool {
  after.history.all_new_values(
    before.history,
    event => event.signed,
    signed => is_by_caller(signed, before, tx),
  )
}

pub fn changes_are_in_history(before: State, after: State) -> Bool {
  after.dryers.all_changes(before.dryers, (id, _, _) => history_grew(before, after, id))
    and after.plans.all_changes(before.plans, (id, _, _) => history_grew(before, after, id))
    and after.completions.all_changes(
      before.completions,
      (key, _, _) => history_grew(before, after, key.0),
    )
    and after.loadings.all_changes(
      before.loadings,
      (key, _, _) => history_grew(before, after, key.0),
    )
}

fn history_grew(before: State, after: State, dryer_id: Str) -> Bool {
  after.history.count_under(dryer_id) > before.history.count_under(dryer_id)
}

// A repeat or a correction overwrites its completion, so the history is all that's left of the
// earlier work.
pub fn work_is_in_history(before: State, after: State) -> Bool {
  after.completions.all_changes(before.completions, (key, was, changed) => {
    completion = changed else return true
    history_gained(before, after, key.0, event => tells_of(event, key.1, was, completion))
  })
}

fn tells_of(event: Event, step_id: Str, was: Completion?, completion: Completion) -> Bool {
  if is_correction(was, completion.work) {
    return event.happening is :corrected(_, report, work)
      and was?.work.report() == report
      and work == completion.work
  }

  match (event.happening, completion.review) {
    (:recorded(_, work), :pending) | (:verified(_, work), :verified(_)) => work == completion.work
    (:rejected(_, work, reason), :rejected(rejection)) =>
      work == completion.work and reason == rejection.reason and event.step_id == step_id
    else => false
  }
}

// Once a step is removed, the history is all that's left of it.
pub fn removals_are_in_history(before: State, after: State) -> Bool {
  after.dryers.all_changes(before.dryers, (id, was, changed) => {
    dryer = was else return true
    dryer.steps.all(step => {
      (changed is some(kept) and kept.steps.any(it => it.id == step.id))
        or history_gained(before, after, id, event => {
          event.happening is :step_removed(name) and name == step.details.name
        })
    })
  })
}

// Taking a link away can make a dryer ready. The links of a step that's removed just go with it.
pub fn unlinkings_are_in_history(before: State, after: State) -> Bool {
  after.dryers.all_changes(before.dryers, (id, was, changed) => {
    (some(earlier), some(dryer)) = (was, changed) else return true
    earlier.steps.all(step => {
      dryer.steps.all(kept => {
        if kept.id != step.id or kept.details.follows == step.details.follows { return true }
        earlier.steps.all(followed => {
          not step.details.follows.has(followed.id)
            or kept.details.follows.has(followed.id)
            or tells_of_unlinking(before, after, id, kept, followed)
        })
      })
    })
  })
}

fn tells_of_unlinking(before: State, after: State, id: Str, step: Step, followed: Step) -> Bool {
  history_gained(before, after, id, event => {
    event.happening is :links_removed(name, names)
      and name == step.details.name
      and names.has(followed.details.name)
  })
}

// Whether this change gave the dryer's history such a line. A table can only say whether all of its
// changes pass a test, so this asks whether they all miss, and gives the opposite answer.
fn history_gained(before: State, after: State, dryer_id: Str, is_such: fn(Event) -> Bool) -> Bool {
  not after.history.all_changes(before.history, (key, _, line) => {
    not (key.0 == dryer_id and line is some(event) and is_such(event))
  })
}

// ## What several sections ask

fn is_by_caller(signature: Signature, db: State, tx: Tx) -> Bool {
  signature.user_id == tx.user_id
    and signature.name == (db.names.get(tx.user_id) else "")
    and signature.at == tx.now
}

// Whether the work is the entry that was already there, though it may have been corrected.
fn is_same_entry(was: Completion?, work: Work) -> Bool {
  earlier = was?.work else return false
  Work {
    attempt,
    finished_at: _,
    life,
    note: _,
    signed,
    wording,
    first_report: _,
    colleague_finished_at,
  } = work

  attempt == earlier.attempt
    and life == earlier.life
    and signed == earlier.signed
    and wording == earlier.wording
    and colleague_finished_at == earlier.colleague_finished_at
}

fn is_correction(was: Completion?, work: Work) -> Bool {
  is_same_entry(was, work) and was?.work != work
}

// A corrected time is held to the rules for a new one, unless they say otherwise.
fn keeps_its_time(was: Completion?, work: Work) -> Bool {
  is_same_entry(was, work) and was?.work.finished_at == work.finished_at
}

pub fn was_loaded(before: State, after: State, dryer_id: Str) -> Bool {
  after.loadings.count_under(dryer_id) > before.loadings.count_under(dryer_id)
}
