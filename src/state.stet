// What the server saves, and the rules that it follows. Rows are held in memory, and each change is
// synced to a log on disk before the reply is sent.
import server/members
import server/saved_state
import server/store
import ../share/dryer { Dryer }
import ../share/event { Event, Happening, NamedStep }
import ../share/links
import ../share/loading { Loading }
import ../share/plan { Plan }
import ../share/preparation { Completion, Preparation, Signature }
import ./roles { Role }
import ./rules

// A form shows the message that follows each `where`.
pub type UserName = Text
  where not it.is_blank() and it.char_count() <= 100, "Enter a name of up to 100 characters."

// Everyone who has an account may see all of these rows.
pub type State {
  // By user id. Show these to others, and not email addresses.
  pub names: store.Table<Text, UserName> = store.Table(),
  pub dryers: store.Table<Text, Dryer> = store.Table(),  // by id
  pub plans: store.Table<Text, Plan> = store.Table(),    // by dryer id

  // The latest time that each step was done, by the ids of its dryer and itself.
  pub completions: store.Table<(Text, Text), Completion> = store.Table(),

  // By the ids of the dryer and the loading, so each dryer's are in the order they happened.
  pub loadings: store.Table<(Text, Text), Loading, store.InMemory, LoadingIndexes> = store.Table(),
  pub history: store.Table<(Text, Text), Event> = store.Table(),  // keyed in the same way
}

pub State is store.Tables

// Once the clock has been set back, a dryer's loadings may be dated in another order than that.
pub data LoadingIndexes { dated: store.Index<(Text, Moment)> }

pub LoadingIndexes is store.Indexes<(Text, Text), Loading> {
  fn add_keys(edit self, key: (Text, Text), loading: Loading) {
    @dated.add((key.0, loading.signed.at))
  }
}

pub const database = saved_state.Database<State>.new()

// Users sign in with an email address that they've shown is theirs. Their session is in a cookie.
pub const store_options: saved_state.Options = saved_state.Options {
  members: members.Options {
    token_transport: :cookie,
    names: :confirmed_emails,
    // So that an admin who leaves can be removed by another.
    top_role: Role.admin.rank(),
  },
}

pub State is saved_state.Stored {
  keeps_members = true
  keeps_jobs = true
  staff_role = Role.supervisor.rank()  // The lowest rank for an export that takes `Staff`.

  // This runs after every change, and if a rule is broken, nothing is saved. Each `proved require`
  // has the prover show that no mutation breaks its rule, including any that's added later.
  // rules.stet spells out the longer ones, under the same headings.
  fn rules(before: State, after: State, edit tx: saved_state.Tx) {
    State { names, dryers, plans, completions: _, loadings, history } = after
    is_supervisor = tx.role >= Role.supervisor.rank()

    // ## Names

    only_own_name = names.all_changes(before.names, (member_id, _, _) => member_id == tx.user_id)
    kept_who_sets_names =
      tx.keeps_rule("only a supervisor can set someone else's name", only_own_name or is_supervisor)
    proved require kept_who_sets_names

    kept_names_apart = tx.keeps_rule(
      "nobody is given a name that another account has",
      rules.new_names_are_free(before, after, tx),
    )
    proved require kept_names_apart

    // ## Dryers and plans

    kept_who_changes_dryers = tx.keeps_rule(
      "only a supervisor changes a dryer or its checklist",
      dryers.all_changes(before.dryers, (_, _, _) => is_supervisor),
    )
    proved require kept_who_changes_dryers

    kept_every_dryer = tx.keeps_rule(
      "a dryer is never removed",
      dryers.all_changes(before.dryers, (_, _, dryer) => dryer is not none),
    )
    proved require kept_every_dryer

    kept_who_plans = tx.keeps_rule(
      "only a supervisor plans, moves or cancels a loading",
      plans.all_changes(before.plans, (dryer_id, _, plan) => {
        is_supervisor or (plan is none and rules.was_loaded(before, after, dryer_id))
      }),
    )
    proved require kept_who_plans

    kept_plan_times = tx.keeps_rule(
      "a loading is planned for the next 366 days",
      plans.all_new_values(before.plans, plan => plan.at, at => tx.now < at <= tx.now + 366 * 24h),
    )
    proved require kept_plan_times

    // ## Every entry

    kept_signatures = tx.keeps_rule(
      "nobody signs for someone else, or for another time",
      rules.completions_are_signed(before, after, tx),
    )
    proved require kept_signatures

    kept_lives = tx.keeps_rule(
      "work gets the life that its step has",
      rules.new_work_has_its_steps_life(before, after),
    )
    proved require kept_lives

    kept_wordings = tx.keeps_rule(
      "work keeps the name and the procedure that it was signed for",
      rules.new_work_has_its_steps_wording(before, after),
    )
    proved require kept_wordings

    kept_live_work = tx.keeps_rule(
      "work is only recorded, given another time or verified while it's unexpired",
      rules.only_live_work_is_signed(before, after, tx),
    )
    proved require kept_live_work

    // The proof of this one needs a checklist's steps to have different ids.
    completions_stay = rules.completions_stay(before, after)
    tx.guard_rule("a completion is only removed with its step, or by a loading", completions_stay)
    if not tx.skips_proof {
      proved require if before.is_valid() { completions_stay }
    }

    // ## Repeats

    kept_repeats_unverified = tx.keeps_rule(
      "repeating a step needs a new verification",
      rules.new_work_is_unverified(before, after),
    )
    proved require kept_repeats_unverified

    kept_rejections = tx.keeps_rule(
      "a rejected entry gives way only to a new one",
      rules.rejections_stand(before, after, tx),
    )
    proved require kept_rejections

    kept_repeats_later = tx.keeps_rule(
      "a repeat is the next attempt, and is later than any unrejected work that it replaces",
      rules.repeats_are_later(before, after, tx),
    )
    proved require kept_repeats_later

    kept_colleagues_finish = tx.keeps_rule(
      "an entry keeps the time of the colleague's unrejected work that it replaced",
      rules.repeats_keep_colleagues_finish(before, after),
    )
    proved require kept_colleagues_finish

    // ## Corrections

    kept_who_corrects = tx.keeps_rule(
      "only whoever made an entry corrects it, and never once it's verified or rejected",
      rules.only_makers_correct(before, after, tx),
    )
    proved require kept_who_corrects

    kept_first_reports = tx.keeps_rule(
      "an entry is marked with its first time and note just if it has been corrected",
      rules.corrections_keep_first_report(before, after),
    )
    proved require kept_first_reports

    kept_corrections_after_colleagues = tx.keeps_rule(
      "no correction moves an entry back to a colleague's unrejected work that it replaced",
      rules.corrections_stay_after_colleagues(before, after),
    )
    proved require kept_corrections_after_colleagues

    // ## Verifications

    kept_first_verifier = tx.keeps_rule(
      "a verification is never replaced, except by a rejection or a repeat",
      rules.reviews_only_go_forward(before, after),
    )
    proved require kept_first_verifier

    kept_verifying_in_sequence = tx.keeps_rule(
      "work is only verified while it's in sequence",
      rules.only_work_in_sequence_is_verified(before, after),
    )
    proved require kept_verifying_in_sequence

    // ## Loadings

    kept_loading_in_sequence = tx.keeps_rule(
      "a loading needs every step finished later than those that it must follow",
      rules.loadings_are_in_sequence(before, after),
    )
    proved require kept_loading_in_sequence

    kept_loading_ready = tx.keeps_rule(
      "a loading needs every step verified and unexpired at that moment",
      rules.loadings_are_ready(before, after, tx),
    )
    proved require kept_loading_ready

    kept_work_used_up =
      tx.keeps_rule("a loading uses up its preparations", rules.loadings_use_up_work(before, after))
    proved require kept_work_used_up

    kept_one_loading_per_plan = tx.keeps_rule(
      "a plan is loaded once, and that ends it",
      rules.loadings_end_their_plans(before, after),
    )
    proved require kept_one_loading_per_plan

    kept_records = tx.keeps_rule(
      "a loading's record is never changed",
      loadings.all_old_rows(before.loadings, _ => false),
    )
    proved require kept_records

    // ## What comes after a loading

    kept_work_after_last_loading = tx.keeps_rule(
      "work isn't dated back to before the last loading",
      rules.new_work_follows_last_loading(before, after, tx),
    )
    proved require kept_work_after_last_loading

    kept_work_after_past_loadings = tx.keeps_rule(
      "work isn't dated back past any loading",
      rules.new_work_skips_no_loading(before, after, tx),
    )
    proved require kept_work_after_past_loadings

    // The store promises this of its ids, but the prover doesn't know that.
    tx.guard_rule("a new loading is its dryer's last", rules.new_loadings_are_last(before, after))
    tx.guard_rule(
      "a dryer's history and its loadings are added in one order",
      rules.history_and_loadings_are_in_order(before, after),
    )

    // ## History

    kept_history = tx.keeps_rule(
      "a dryer's history is only added to, in the caller's name",
      history.all_old_rows(before.history, _ => false)
        and rules.history_is_signed(before, after, tx),
    )
    proved require kept_history

    kept_change_lines = tx.keeps_rule(
      "every change to a dryer adds to its history",
      rules.changes_are_in_history(before, after),
    )
    proved require kept_change_lines

    kept_work_lines = tx.keeps_rule(
      "the history has each entry, correction, verification and rejection as it was saved",
      rules.work_is_in_history(before, after),
    )
    proved require kept_work_lines

    kept_removal_lines = tx.keeps_rule(
      "the history has each step that's removed",
      rules.removals_are_in_history(before, after),
    )
    proved require kept_removal_lines

    // This proof needs a checklist's steps to have different ids too.
    has_unlinkings = rules.unlinkings_are_in_history(before, after)
    tx.guard_rule("the history has each link that's taken away", has_unlinkings)
    if not tx.skips_proof {
      proved require if before.is_valid() { has_unlinkings }
    }

    // ## What the proofs assume

    // No mutation gives two steps one id, so the guard in `invariants` never has to refuse one.
    if not tx.skips_proof {
      proved require if before.is_valid() { after.is_valid() }
    }
  }

  // These are true of the rows themselves, so a new release also tests them as it starts.
  fn invariants(before: State, after: State, edit checks: saved_state.Checks) {
    checks.guard_rule(
      "the steps of a checklist have different ids",
      after.dryers.all_changes(before.dryers, (_, _, dryer) => dryer?.has_distinct_ids() else true),
    )

    checks.guard_rule(
      "a step only follows steps of its checklist, and never itself",
      after.dryers.all_new_values(
        before.dryers,
        it => it.steps,
        steps => links.in_turn(steps) is not none,
      ),
    )

    kept_steps = checks.keeps_rule(
      "every completion belongs to a step on its dryer's checklist",
      rules.completions_have_steps(before, after),
    )
    proved require kept_steps

    proved require if before.is_valid() and checks.have_passed() { after.is_valid() }
  }
}

// What the proofs may assume of the saved rows.
spec fn State.is_valid(self) -> Bool {
  every id: Text {
    if @dryers.row(id) is some(dryer) { dryer.has_distinct_ids() }
  }
}

pub proof fn new_state_is_valid() { claim State {}.is_valid() }

pub fn State.signature(self, tx: saved_state.Tx) -> Signature {
  Signature { user_id: tx.user_id, name: @names.get(tx.user_id) else "", at: tx.now }
}

pub fn State.add_to_history(
  edit self,
  edit tx: saved_state.Tx,
  dryer_id: Str,
  take happening: Happening,
  take step_id: Text? = none,
  take followed: List<NamedStep> = [],
) {
  event = Event { happening, signed: @signature(tx), step_id, followed }
  @history.insert((dryer_id, tx.new_id()), event)
}

// Returns each step of a dryer's checklist, with the latest time that it was done.
pub fn State.preparations(self, dryer_id: Str, dryer: Dryer) -> List<Preparation> {
  // The rules and the code both call this, so only these claims would notice a step left out.
  claim result.size == dryer.steps.size
  claim every i in 0..result.size {
    result[i].step == dryer.steps[i]
      and result[i].completion == @completions.row((dryer_id, dryer.steps[i].id))
  }

  dryer.steps.map(step => Preparation { step, completion: @completions.get((dryer_id, step.id)) })
}

// The rules and the code both call the next two, so only their claims would notice a slip.

// Returns the loading that was recorded last, which is the one with the greatest id.
pub fn State.last_loading(self, dryer_id: Str) -> ((Text, Text), Loading)? {
  claim if result is some((key, loading)) { key.0 == dryer_id and @loadings.row(key) == loading }
  claim every key: (Text, Text) {
    if key.0 == dryer_id and @loadings.row(key) is not none {
      result is some((last, _)) and key.1 <= last.1
    }
  }

  @loadings.all().under(dryer_id).reversed().limit(1).to_list().first()
}

pub fn State.has_loading_dated(self, dryer_id: Str, from: Moment, through: Moment) -> Bool {
  claim result == any key: (Text, Text) {
    key.0 == dryer_id
      and @loadings.row(key) is some(loading)
      and from <= loading.signed.at <= through
  }

  dated = @loadings.all_by(it => it.dated).from((dryer_id, from)).through((dryer_id, through))
  found = dated.keys()
  prove every key in found { @loadings.row(key) is not none and key.0 == dryer_id }
  prove every key in found {
    @loadings.row(key) is some(loading) and from <= loading.signed.at <= through
  }

  prove every key: (Text, Text) {
    if key.0 == dryer_id
        and @loadings.row(key) is some(loading)
        and from <= loading.signed.at <= through {
      found.has(key)
    }
  }

  not found.is_empty()
}
