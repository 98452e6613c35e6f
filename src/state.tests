// These tests break each rule in `State.rules` on purpose. The mutations never do, so nothing else
// would notice if a rule were weakened or removed.

import ../share/dryer { Life, Step, StepDetails, Wording }
import ../share/preparation { Rejection, Review, Work }

const now = Moment.from_seconds(1_800_000_000)
const life = Life { amount: 4 }
const wording = Wording { name: "A step", procedure: "" }

fn signed(name: Str, at: Moment = now) -> Signature { Signature { user_id: name, name, at } }

// Work that's done now is a repeat of the sample's.
fn work_by(name: Str, at: Moment = now) -> Work {
  attempt = if at < now { 1 } else { 2 }
  colleague_finished_at = if name == "ann" { none } else { some(now - 1h) }
  Work {
    attempt,
    finished_at: at,
    life,
    note: "",
    signed: signed(name, at: at),
    wording,
    colleague_finished_at,
  }
}

// Ann did all three steps an hour ago. One is verified, one is pending and one was rejected.
fn sample_state() -> State {
  var sample = State {}, dryer = Dryer { name: "Lyo 1" }
  for name in ["ann", "bo", "sam"] { sample.names.put(name, name) }
  earlier = signed("bo", at: now - 1h)
  reviews: List<(Text, Review)> = [
    ("verified", :verified(earlier)),
    ("pending", :pending),
    ("rejected", :rejected(Rejection { reason: "It leaked.", signed: earlier })),
  ]

  for (id, review) in reviews {
    dryer.steps.push(Step { id, details: StepDetails { name: "A step", life } })
    sample.completions.put(("lyo", id), Completion { work: work_by("ann", at: now - 1h), review })
  }

  sample.dryers.put("lyo", dryer)
  sample.plans.put("lyo", Plan { batch: "B-1", at: now })
  sample
}

fn line_for(was: Work?, completion: Completion) -> Happening {
  if was is some(earlier)
      and earlier != completion.work
      and earlier.signed == completion.work.signed {
    return :corrected("A step", earlier.report(), completion.work)
  }

  match completion.review {
    :pending => :recorded("A step", completion.work)
    :verified(_) => :verified("A step", completion.work)
    :rejected(rejection) => :rejected("A step", completion.work, rejection.reason)
  }
}

// Its id sorts after that of any loading here.
fn add_line(
  edit db: State,
  tx: saved_state.Tx,
  dryer_id: Str,
  take happening: Happening,
  step_id: Text? = none,
) {
  event = Event { happening, signed: db.signature(tx), step_id }
  db.history.put((dryer_id, "zz{db.history.size()}"), event)
}

// Returns the rule that stops `user_id` from making this edit, if any does. Sam is the supervisor,
// and Ada is an admin who has no name yet.
fn broken_rule(
  user_id: Str,
  before: State = sample_state(),
  at: Moment = now,
  adds_history: Bool = true,
  make_edit: fn(edit State),
) -> Text? {
  role = match user_id {
    "sam" => Role.supervisor
    "ada" => Role.admin
    else => Role.operator
  }

  var after = copy before, tx = saved_state.fake_tx(user_id, at, role.rank())
  if adds_history {
    for id in ["lyo", "new"] { add_line(edit after, tx, id, :step_removed("A step")) }
  }

  make_edit(edit after)
  for (key, completion) in after.completions.all().to_list() {
    if adds_history and before.completions.get(key) != completion {
      add_line(
        edit after,
        tx,
        key.0,
        line_for(before.completions.get(key)?.work, completion),
        step_id: key.1,
      )
    }
  }

  saved_state.run_rules(before, after, edit tx)
  tx.broken_rule.map(broken => Text(broken.text()))
}

test "only a supervisor can set someone else's name" {
  expect broken_rule(each("ann", "sam"), db => db.names.put("ann", "Ann")) is none
  expect broken_rule("bo", db => db.names.put("ann", "Ann"))
    == "only a supervisor can set someone else's name"
}

test "nobody is given a name that another account has" {
  rule = "nobody is given a name that another account has"
  (by, id) = each(("sam", "cy"), ("sam", "ann"), ("ada", "cy"), ("ann", "ann"), ("cy", "cy"))
  expect broken_rule(by, db => db.names.put(id, "Bo K")) is none
  expect broken_rule(by, db => db.names.put(id, each("bo", " BO "))) == rule
  expect broken_rule("sam", db => for new in ["cy", "di"] { db.names.put(new, "Cy") }) == rule

  // This is how the settings add an admin.
  expect broken_rule("ada", db => db.names.put("ada", "Bo")) is none
  var named = sample_state()
  named.names.put("ada", "Ada")
  expect broken_rule("ada", before: named, db => db.names.put("ada", "Bo")) == rule
}

test "only a supervisor changes a dryer or its checklist" {
  id = each("lyo", "new")
  renamed = Dryer { ..sample_state().dryers.get("lyo") else never, name: "Lyo 2" }
  expect broken_rule("sam", db => db.dryers.put(id, renamed)) is none
  expect broken_rule("ann", db => db.dryers.put(id, renamed))
    == "only a supervisor changes a dryer or its checklist"
}

test "a dryer is never removed" {
  expect broken_rule("sam", db => db.dryers.remove("lyo")) == "a dryer is never removed"
}

fn rule_against_adding(step_id: Str) -> Text? {
  step = Step { id: step_id, details: StepDetails { name: "Another step", life } }
  broken_rule("sam", db => { _ = db.dryers.update("lyo", dryer => dryer.steps.push(step)) })
}

test "the steps of a checklist have different ids" {
  expect rule_against_adding("another") is none
  expect rule_against_adding(each("verified", "rejected"))
    == "the steps of a checklist have different ids"
}

// Returns the rule that stops Sam from making the first step follow the second, and that another.
fn rule_against_following(id: Str) -> Text? {
  broken_rule("sam", db => {
    _ = db.dryers.update("lyo", dryer => {
      dryer.steps[0].details.follows = ["pending"]
      dryer.steps[1].details.follows = [id]
    })
  })
}

test "a step only follows steps of its checklist, and never itself" {
  expect rule_against_following("rejected") is none
  expect rule_against_following(each("verified", "pending", "stray"))
    == "a step only follows steps of its checklist, and never itself"
}

test "every completion belongs to a step on its dryer's checklist" {
  rule = "every completion belongs to a step on its dryer's checklist"
  expect broken_rule("sam", db => {
    _ = db.dryers.update("lyo", dryer => dryer.steps.truncate(2))
  }) == rule

  // A release tests the rows that it starts on as a change from no rows at all.
  var saved = sample_state()
  expect rules.completions_have_steps(State {}, saved)
  saved.completions.put(("lyo", "stray"), Completion { work: work_by("sam") })
  expect not rules.completions_have_steps(State {}, saved)
}

fn rule_against(user_id: Str, step_id: Str, work: Work, review: Review) -> Text? {
  broken_rule(user_id, db => db.completions.put(("lyo", step_id), Completion { work, review }))
}

test "nobody signs for someone else, or for another time" {
  (rule, done) =
    ("nobody signs for someone else, or for another time", work_by("ann", at: now - 1h))
  expect rule_against("bo", "pending", work_by("bo"), :pending) is none
  expect rule_against("bo", "pending", done, :verified(signed("bo"))) is none

  expect rule_against("ann", "pending", work_by("bo"), :pending) == rule
  expect rule_against("bo", "pending", work_by("bo", at: now + 1h), :pending) == rule
  expect rule_against("ann", "pending", done, :verified(signed("bo"))) == rule
  in_sams_name = Signature { ..signed("bo"), name: "sam" }
  expect rule_against("bo", "pending", done, :verified(in_sams_name)) == rule
  rejection = Rejection { reason: "No.", signed: signed("bo") }
  expect rule_against("ann", "pending", done, :rejected(rejection)) == rule
}

test "repeating a step needs a new verification" {
  expect rule_against("ann", "verified", work_by("ann"), :pending) is none
  expect rule_against("ann", "verified", work_by("ann"), :verified(signed("bo", at: now - 1h)))
    == "repeating a step needs a new verification"
}

test "work gets the life that its step has" {
  stretched = Work { ..work_by("ann"), life: Life { amount: 5 } }
  expect rule_against("ann", "pending", stretched, :pending)
    == "work gets the life that its step has"
}

test "work keeps the name and the procedure that it was signed for" {
  other: Wording? = each(
    none,
    some(Wording { ..wording, name: "Another step" }),
    some(Wording { ..wording, procedure: "SOP-104" }),
  )

  expect rule_against("ann", "pending", Work { ..work_by("ann"), wording: other }, :pending)
    == "work keeps the name and the procedure that it was signed for"
}

test "a rejected entry gives way only to a new one" {
  rule = "a rejected entry gives way only to a new one"
  expect rule_against("ann", "rejected", work_by("ann"), :pending) is none
  review = each(Review.pending, Review.verified(signed("bo")))
  expect rule_against("bo", "rejected", work_by("ann", at: now - 1h), review) == rule
  expect rule_against("ann", "rejected", Work { ..work_by("ann"), attempt: 1 }, :pending) == rule

  reworded = Rejection { reason: "It was nearly fine.", signed: signed("bo") }
  expect rule_against("bo", "rejected", work_by("ann", at: now - 1h), :rejected(reworded)) == rule
}

test "a repeat is the next attempt, and is later than any unrejected work that it replaces" {
  rule = "a repeat is the next attempt, and is later than any unrejected work that it replaces"
  step = each("pending", "verified")
  (later, same) = (
    Work { ..work_by("bo"), finished_at: now - 1h + 1ms },
    Work { ..work_by("bo"), finished_at: now - 1h },
  )

  expect rule_against("bo", step, later, :pending) is none
  expect rule_against("bo", step, same, :pending) == rule
  expect rule_against("bo", "rejected", Work { ..same, colleague_finished_at: none }, :pending)
    is none
  expect rule_against("bo", step, Work { ..later, attempt: each(1, 3) }, :pending) == rule
}

test "a verification is never replaced, except by a rejection or a repeat" {
  done = work_by("ann", at: now - 1h)
  rejection = Rejection { reason: "No.", signed: signed("sam") }
  expect rule_against("sam", "verified", done, :rejected(rejection)) is none
  expect rule_against("sam", "verified", done, each(Review.pending, Review.verified(signed("sam"))))
    == "a verification is never replaced, except by a rejection or a repeat"
}

// Returns the rule that stops Bo from verifying Ann's pending work, once its step has this life.
fn rule_against_verifying(at: Moment, hours_of_life: Int = 4) -> Text? {
  var before = sample_state()
  _ = before.dryers.update("lyo", dryer => { dryer.steps[1].details.life.amount = hours_of_life })
  verified = Completion {
    work: work_by("ann", at: now - 1h),
    review: :verified(signed("bo", at: at)),
  }

  broken_rule("bo", before: before, at: at, db => db.completions.put(("lyo", "pending"), verified))
}

test "work is only recorded, given another time or verified while it's unexpired" {
  rule = "work is only recorded, given another time or verified while it's unexpired"
  expect rule_against_verifying(each(now - 1h, now + 3h - 1ms)) is none
  expect rule_against_verifying(each(now - 1h - 1ms, now + 3h)) == rule
  expect rule_against_verifying(now + 1h, hours_of_life: 2) == rule
  expect rule_against_verifying(now + 3h, hours_of_life: 24) == rule

  expired = Work { ..work_by("ann"), finished_at: now - 4h }
  expect rule_against("ann", "rejected", expired, :pending) == rule
}

// Ann's sample work, once she has corrected its note, and its time to this.
fn corrected(finished_at: Moment = now - 2h) -> Work {
  done = work_by("ann", at: now - 1h)
  Work { ..done, finished_at, note: "3.1 bar", first_report: done.report() }
}

fn rule_against_correcting(before: State, work: Work, at: Moment = now) -> Text? {
  completion = Completion { work }
  broken_rule(
    "ann",
    before: before,
    at: at,
    db => db.completions.put(("lyo", "pending"), completion),
  )
}

test "only whoever made an entry corrects it, and never once it's verified or rejected" {
  rule = "only whoever made an entry corrects it, and never once it's verified or rejected"
  work = corrected(finished_at: each(now - 1h, now - 2h))
  expect rule_against("ann", "pending", work, :pending) is none
  expect rule_against(each("bo", "sam", "ada"), "pending", work, :pending) == rule
  expect rule_against("ann", "verified", work, :pending) == rule
  expect rule_against("ann", "rejected", work, :pending)
    == "a rejected entry gives way only to a new one"
}

test "a verification can't come with another time or note" {
  work = corrected(finished_at: each(now - 1h, now - 2h))
  expect rule_against("bo", "pending", work, :verified(signed("bo")))
    == "repeating a step needs a new verification"
}

test "a correction changes nothing but the time and the note" {
  work = each(
    Work { ..corrected(), attempt: 2 },
    Work { ..corrected(), life: Life { amount: 5 } },
    Work { ..corrected(), wording: none },
    Work { ..corrected(), colleague_finished_at: now - 3h },
    Work { ..corrected(), signed: signed("ann", at: now - 2h) },
    Work { ..corrected(), signed: signed("bo", at: now - 1h) },
  )

  expect rule_against("ann", "pending", work, :pending)
    == "nobody signs for someone else, or for another time"
}

test "an entry is marked with its first time and note just if it has been corrected" {
  rule = "an entry is marked with its first time and note just if it has been corrected"
  (done, first_report) = (work_by("ann", at: now - 1h), corrected().first_report)
  for work in [
    Work { ..corrected(), first_report: none },
    Work { ..corrected(), first_report: corrected().report() },
    Work { ..done, first_report },
    Work { ..work_by("ann"), first_report },
  ] {
    expect rule_against("ann", "pending", work, :pending) == rule
  }

  var once = sample_state()
  once.completions.put(("lyo", "pending"), Completion { work: corrected() })
  again = corrected(finished_at: now - 3h)
  expect rule_against_correcting(once, again) is none
  expect rule_against_correcting(once, Work { ..again, first_report: corrected().report() }) == rule
  expect rule_against_correcting(once, done) == rule
}

test "a corrected time is held to the work's life and to loadings, unless it's left alone" {
  expect rule_against_correcting(sample_state(), corrected(finished_at: now - 4h))
    == "work is only recorded, given another time or verified while it's unexpired"
  note_only = corrected(finished_at: now - 1h)
  expect rule_against_correcting(sample_state(), note_only, at: now + 9h) is none

  (dated, rule) = each(
    ([("a", now - 10m), ("b", now - 10m)], "work isn't dated back to before the last loading"),
    ([("a", now - 10m), ("b", now - 3h)], "work isn't dated back past any loading"),
  )

  var loaded = sample_state()
  loaded.loadings = with_loadings(dated).loadings
  expect rule_against_correcting(loaded, corrected()) == rule
  expect rule_against_correcting(loaded, note_only) is none
}

// Ann's pending work has replaced a colleague's, which was finished then.
fn after_colleague(colleague_finished_at: Moment) -> State {
  var sample = sample_state()
  work = Work { ..work_by("ann", at: now - 1h), colleague_finished_at }
  sample.completions.put(("lyo", "pending"), Completion { work })
  sample
}

test "an entry keeps the time of the colleague's unrejected work that it replaced" {
  rule = "an entry keeps the time of the colleague's unrejected work that it replaced"
  (name, step, right) = each(
    ("bo", "pending", some(now - 1h)),
    ("bo", "verified", some(now - 1h)),
    ("bo", "rejected", none),
    ("ann", "pending", some(now - 2h)),
    ("ann", "verified", none),
  )

  for colleague_finished_at in [none, some(now - 1h), some(now - 2h)] {
    completion = Completion { work: Work { ..work_by(name), colleague_finished_at } }
    before = after_colleague(now - 2h)
    expect broken_rule(name, before: before, db => db.completions.put(("lyo", step), completion))
      == if colleague_finished_at == right { none } else { some(rule) }
  }
}

test "no correction moves an entry back to a colleague's unrejected work that it replaced" {
  rule = "no correction moves an entry back to a colleague's unrejected work that it replaced"
  lead = each(1ms, 0ms, -1ms)
  work = Work { ..corrected(finished_at: now - 2h + lead), colleague_finished_at: now - 2h }
  expect rule_against_correcting(after_colleague(now - 2h), work)
    == if lead > 0ms { none } else { some(rule) }

  // Once the clock has been set back, an entry can be the earlier of the two from the start.
  note_only = Work { ..corrected(finished_at: now - 1h), colleague_finished_at: now }
  expect rule_against_correcting(after_colleague(now), note_only) is none
}

// Returns the rule that stops Ann from correcting her work, with this line in the history.
fn rule_against_correction_line(happening: Happening) -> Text? {
  broken_rule("ann", adds_history: false, db => {
    db.completions.put(("lyo", "pending"), Completion { work: corrected() })
    db.history.put(("lyo", "1"), Event { happening, signed: signed("ann") })
  })
}

test "a correction's line has the old and the new values" {
  rule = "the history has each entry, correction, verification and rejection as it was saved"
  (was, work) = (work_by("ann", at: now - 1h), corrected())
  expect rule_against_correction_line(:corrected("A step", was.report(), work)) is none
  expect rule_against_correction_line(:corrected("A step", work.report(), work)) == rule
  expect rule_against_correction_line(:corrected("A step", was.report(), was)) == rule
  expect rule_against_correction_line(:recorded("A step", work)) == rule
}

test "a completion is only removed with its step, or by a loading" {
  id = each("verified", "pending", "rejected")
  expect broken_rule("sam", db => db.completions.remove(("lyo", id)))
    == "a completion is only removed with its step, or by a loading"
  expect broken_rule("sam", db => {
    db.completions.remove(("lyo", id))
    _ = db.dryers.update("lyo", dryer => dryer.steps.retain(step => step.id != id))
  }) is none
}

test "only a supervisor plans, moves or cancels a loading" {
  rule = "only a supervisor plans, moves or cancels a loading"
  moved = Plan { batch: "B-1", at: now + 2h }
  expect broken_rule("sam", db => db.plans.put("lyo", moved)) is none
  expect broken_rule("ann", db => db.plans.put("lyo", moved)) == rule
  expect broken_rule("ann", db => db.plans.remove("lyo")) == rule
}

test "a loading is planned for the next 366 days" {
  (ahead, is_allowed) = each((0ms, false), (1ms, true), (8_784h, true), (8_784h + 1ms, false))
  broken = broken_rule("sam", db => db.plans.put("new", Plan { batch: "B-2", at: now + ahead }))
  expect broken
    == if is_allowed { none } else { some("a loading is planned for the next 366 days") }
}

// Loads the dryer as the mutation does, with none of its checks.
fn force_loading(edit db: State, name: Str = "ann", at: Moment = now) {
  dryer = db.dryers.get("lyo") else never
  plan = db.plans.get("lyo") else never
  preparations = db.preparations("lyo", dryer)
  loading = Loading { dryer_name: dryer.name, plan, preparations, signed: signed(name, at: at) }
  db.loadings.put(("lyo", "first"), loading)
  db.plans.remove("lyo")
  for step in dryer.steps { db.completions.remove(("lyo", step.id)) }
}

fn with_only_steps(ids: [Str]) -> State {
  var sample = sample_state()
  _ = sample.dryers.update("lyo", dryer => dryer.steps.retain(step => ids.has(step.id)))
  for key in sample.completions.all().keys() {
    if not ids.has(key.1) { sample.completions.remove(key) }
  }

  sample
}

test "a loading needs every step verified and unexpired at that moment" {
  rule = "a loading needs every step verified and unexpired at that moment"
  ready = with_only_steps(["verified"])
  expect broken_rule("ann", before: ready, db => force_loading(edit db)) is none
  expect broken_rule("bo", before: ready, db => force_loading(edit db)) == rule
  expect broken_rule("ann", before: ready, at: now + 3h, db => force_loading(edit db, at: now + 3h))
    == rule
  expect broken_rule("ann", before: ready, at: now + 3h, db => force_loading(edit db)) == rule
  expect broken_rule("ann", before: with_only_steps([]), db => force_loading(edit db)) == rule

  unready = with_only_steps(["verified", each("pending", "rejected")])
  expect broken_rule("ann", before: unready, db => force_loading(edit db)) == rule

  // Dropping the awkward step in the same change doesn't help.
  expect broken_rule("sam", before: unready, db => {
    _ = db.dryers.update("lyo", dryer => dryer.steps.truncate(1))
    force_loading(edit db, name: "sam")
  }) == rule
}

// The step follows another, which is verified, and was finished this much sooner.
fn with_step_before(step_id: Str, lead: Duration) -> State {
  var sample = with_only_steps([step_id])
  _ = sample.dryers.update("lyo", dryer => {
    dryer.steps.push(Step { id: "first", details: dryer.steps[0].details })
    dryer.steps[0].details.follows = ["first"]
  })

  work = work_by("ann", at: now - 1h - lead)
  sample.completions.put(("lyo", "first"), Completion { work, review: :verified(signed("bo")) })
  sample
}

test "work is only verified while it's in sequence" {
  lead = each(1ms, 0ms, -1ms)
  verified = Completion { work: work_by("ann", at: now - 1h), review: :verified(signed("bo")) }
  before = with_step_before("pending", lead)
  expect broken_rule("bo", before: before, db => db.completions.put(("lyo", "pending"), verified))
    == if lead > 0ms { none } else { some("work is only verified while it's in sequence") }
}

test "a loading needs every step finished later than those that it must follow" {
  rule = "a loading needs every step finished later than those that it must follow"
  lead = each(1ms, 0ms, -1ms)
  before = with_step_before("verified", lead)
  expect broken_rule("ann", before: before, db => force_loading(edit db))
    == if lead > 0ms { none } else { some(rule) }
}

test "a loading's record is a true copy" {
  part = each(0..3)
  broken = broken_rule("ann", before: with_only_steps(["verified"]), db => {
    force_loading(edit db)
    _ = db.loadings.update(("lyo", "first"), loading => match part {
      0 => loading.dryer_name = "Lyo 2"
      1 => loading.plan.batch = "B-2"
      else => loading.preparations.clear()
    })
  })

  expect broken == "a loading needs every step verified and unexpired at that moment"
}

test "a plan is loaded once, and that ends it" {
  (rule, ready) = ("a plan is loaded once, and that ends it", with_only_steps(["verified"]))
  expect broken_rule("ann", before: ready, db => {
    force_loading(edit db)
    db.plans.put("lyo", ready.plans.get("lyo") else never)
  }) == rule

  expect broken_rule("ann", before: ready, db => {
    force_loading(edit db)
    db.loadings.put(("lyo", "second"), db.loadings.get(("lyo", "first")) else never)
  }) == rule
}

test "a loading uses up its preparations" {
  ready = with_only_steps(["verified"])
  expect broken_rule("ann", before: ready, db => {
    force_loading(edit db)
    db.completions.put(("lyo", "verified"), ready.completions.get(("lyo", "verified")) else never)
  }) == "a loading uses up its preparations"
}

test "once a dryer is loaded, the record is fixed, and work isn't dated back to before it" {
  var loaded = with_only_steps(["verified"])
  force_loading(edit loaded, at: now - 10m)
  expect broken_rule("sam", before: loaded, db => db.loadings.remove(("lyo", "first")))
    == "a loading's record is never changed"

  minutes_ago = each(9, 10)
  completion = Completion { work: Work { ..work_by("ann"), finished_at: now - 1m * minutes_ago } }
  broken =
    broken_rule("ann", before: loaded, db => db.completions.put(("lyo", "verified"), completion))
  expect (broken == "work isn't dated back to before the last loading") == (minutes_ago == 10)
}

// A dryer that's ready, and has had loadings with these ids and times.
fn with_loadings(dated: [(Str, Moment)]) -> State {
  var sample = with_only_steps(["verified"]), loaded = with_only_steps(["verified"])
  force_loading(edit loaded)
  loading = loaded.loadings.get(("lyo", "first")) else never
  for (id, at) in dated {
    sample.loadings.put(("lyo", id), Loading { ..loading, signed: signed("ann", at: at) })
  }

  sample
}

test "work isn't dated back past any loading" {
  before = with_loadings([("a", now + 9_000h), ("b", now - 10m), ("c", now - 30m)])
  (ago, is_allowed) = each((10m - 1ms, true), (10m, false), (20m, false))
  completion = Completion { work: Work { ..work_by("ann"), finished_at: now - ago } }
  broken =
    broken_rule("ann", before: before, db => db.completions.put(("lyo", "verified"), completion))
  expect broken == if is_allowed { none } else { some("work isn't dated back past any loading") }
}

test "a new loading is its dryer's last" {
  (sorts_earlier, sorts_later) =
    (with_loadings([("a", now - 2h)]), with_loadings([("z", now - 2h)]))
  expect broken_rule("ann", before: sorts_earlier, db => force_loading(edit db)) is none
  expect broken_rule("ann", before: sorts_later, db => force_loading(edit db))
    == "a new loading is its dryer's last"
}

test "a dryer's history and its loadings are added in one order" {
  rule = "a dryer's history and its loadings are added in one order"
  event = Event { happening: :step_moved("A step"), signed: signed("ann") }
  (line_id, is_late) = each(("a", false), ("g", true))
  loaded = with_loadings([("first", now - 2h)])
  expect broken_rule("ann", before: loaded, db => db.history.put(("lyo", line_id), event))
    == if is_late { none } else { some(rule) }

  var ready = with_only_steps(["verified"])
  ready.history.put(("lyo", line_id), event)
  expect broken_rule("ann", before: ready, db => force_loading(edit db))
    == if is_late { some(rule) } else { none }
}

test "every change to a dryer adds to its history" {
  kind = each(0..3)
  broken = broken_rule("sam", adds_history: false, db => match kind {
    0 => db.dryers.put("lyo", Dryer { name: "Lyo 2" })
    1 => db.plans.remove("lyo")
    else => db.completions.put(("lyo", "pending"), Completion { work: work_by("sam") })
  })

  expect broken == "every change to a dryer adds to its history"
}

// Returns the rule that stops Bo from rejecting Ann's work, with this line in a dryer's history.
fn rule_against_line(dryer_id: Str, happening: Happening, step_id: Text? = "pending") -> Text? {
  rejection = Rejection { reason: "No.", signed: signed("bo") }
  rejected = Completion { work: work_by("ann", at: now - 1h), review: :rejected(rejection) }
  broken_rule("bo", adds_history: false, db => {
    db.completions.put(("lyo", "pending"), rejected)
    db.history.put(("lyo", "1"), Event { happening: :step_moved("A step"), signed: signed("bo") })
    db.history.put((dryer_id, "2"), Event { happening, signed: signed("bo"), step_id })
  })
}

test "the history has each entry, correction, verification and rejection as it was saved" {
  rule = "the history has each entry, correction, verification and rejection as it was saved"
  done = work_by("ann", at: now - 1h)
  expect rule_against_line("lyo", :rejected("A step", done, "No.")) is none
  expect rule_against_line("new", :rejected("A step", done, "No.")) == rule
  expect rule_against_line("lyo", :rejected("A step", done, "Maybe.")) == rule
  expect rule_against_line("lyo", :rejected("A step", work_by("bo"), "No.")) == rule
  expect rule_against_line("lyo", :verified("A step", done)) == rule
  for step_id in [none, some(Text("verified"))] {
    expect rule_against_line("lyo", :rejected("A step", done, "No."), step_id: step_id) == rule
  }
}

// Returns the rule that stops Sam from removing a step, with this line in a dryer's history.
fn rule_against_removal_line(dryer_id: Str, happening: Happening) -> Text? {
  broken_rule("sam", adds_history: false, db => {
    db.completions.remove(("lyo", "rejected"))
    _ = db.dryers.update("lyo", dryer => dryer.steps.truncate(2))
    db.history.put(("lyo", "1"), Event { happening: :step_moved("A step"), signed: signed("sam") })
    db.history.put((dryer_id, "2"), Event { happening, signed: signed("sam") })
  })
}

test "the history has each step that's removed" {
  rule = "the history has each step that's removed"
  expect rule_against_removal_line("lyo", :step_removed("A step")) is none
  expect rule_against_removal_line("new", :step_removed("A step")) == rule
  expect rule_against_removal_line("lyo", :step_removed("Another step")) == rule
  expect rule_against_removal_line("lyo", :step_moved("A step")) == rule
}

// Returns the rule that stops Sam from taking a link away, with this line in a dryer's history.
fn rule_against_unlinking_line(dryer_id: Str, happening: Happening) -> Text? {
  var linked = sample_state()
  _ = linked.dryers.update("lyo", dryer => {
    dryer.steps[1].details = StepDetails { name: "Steam", life, follows: ["verified"] }
  })

  broken_rule("sam", before: linked, db => {
    _ = db.dryers.update("lyo", dryer => dryer.steps[1].details.follows.clear())
    db.history.put((dryer_id, "1"), Event { happening, signed: signed("sam") })
  })
}

test "the history has each link that's taken away" {
  rule = "the history has each link that's taken away"
  expect rule_against_unlinking_line("lyo", :links_removed("Steam", ["A step"])) is none
  expect rule_against_unlinking_line("new", :links_removed("Steam", ["A step"])) == rule
  expect rule_against_unlinking_line("lyo", :links_removed("A step", ["A step"])) == rule
  expect rule_against_unlinking_line("lyo", :links_removed("Steam", ["Steam"])) == rule
  expect rule_against_unlinking_line("lyo", :step_moved("Steam")) == rule
}

test "a dryer's history is only added to, in the caller's name" {
  rule = "a dryer's history is only added to, in the caller's name"
  event = Event { happening: :step_removed("A step"), signed: signed("sam") }
  expect broken_rule("sam", db => db.history.put(("lyo", "1"), event)) is none
  expect broken_rule("ann", db => db.history.put(("lyo", "1"), event)) == rule

  var before = sample_state()
  before.history.put(("lyo", "1"), event)
  expect broken_rule("sam", before: before, db => db.history.remove(("lyo", "1"))) == rule
}
