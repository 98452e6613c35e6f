// Recording, correcting, verifying and rejecting a step. Each dialog shows the work that it's
// about, and its press is stopped if someone else changes that meanwhile.
import calls
import editing { Draft }
import ../../share/advice
import ../../share/dryer { Step }
import ../../share/preparation { Preparation, Work }
import ../../share/sequence { Standing }
import ../../share/setback { Setback }
import ../../src/work { Assignment }
import ./advice_text { names }
import ./forms { Buttons, Field, FormDialog, TimeField }
import ./report_text { with_note }
import ./setback_list { SetbackList }
import ./times { when }

pub view RecordDialog(
  dryer_id: Str,
  standing: Standing,
  standings: List<Standing>,
  now: Moment,
  loading: Moment?,
  on.close,
) {
  live preparation = standing.preparation
  live step = @preparation.step
  live decision = calls.deciding_on(Assignment {
    wording: @preparation.step.details.wording(),
    replaces: @preparation.completion?.work,
  })

  var was_earlier = false

  <FormDialog title="Record {@step.details.name}" on.close={on.close()}>
    <form
      key={@step.id}
      on.submit={
        await Server.work.record(dryer_id, @step.id, @decision.seen, form)
        await on.close()
      }
    >
      if not @step.details.procedure.is_blank() { <p class="muted">{@step.details.procedure}</p> }
      if @preparation.completion is some(done) and @preparation.is_alive_at(now) {
        <p class="alert warning">
          "This replaces what {done.work.signed.name} did {when(done.work.finished_at, now)}, and needs a new verification."
        </p>
      }
      if loading is some(at) and now <= advice.useful_after(@step, at) {
        <p class="alert warning">
          "This is too early for loading {when(at, now)}. It will have expired unless it's finished after {when(advice.useful_after(@step, at), now)}."
        </p>
      }
      <SequenceWarnings
        standing={standing}
        standings={standings}
        now={now}
        loading={loading else now}
      />
      <label>
        <input type="checkbox" checked={edit @was_earlier}/>
        "I finished it earlier, and not just now"
      </label>
      if @was_earlier {
        <Field label="Finished at" name="finished_at" type="datetime-local" required/>
      }
      <Field
        label="Reading or note"
        hint="Optional. Your verifier sees this."
        name="note"
        autocomplete="off"
      />
      <Buttons accept="I did this step" on.cancel={on.close()}/>
    </form>
  </FormDialog>
}

// These only warn, since the work may have been finished earlier, or a colleague's entered late.
view SequenceWarnings(standing: Standing, standings: List<Standing>, now: Moment, loading: Moment) {
  live spoiled = sequence.spoiled_by(standings, standing.step(), now)
  live awaited = advice.awaited(standings, standing, now, loading)

  for earlier in @awaited key earlier.step().id {
    verb = if earlier.preparation.completion is none { "done" } else { "repeated" }
    <p class="alert warning">
      "{earlier.step().details.name} is still to be {verb}, and this step must follow it."
    </p>
  }
  if not @spoiled.is_empty() {
    <p class="alert warning">
      "If it's finished now, this puts {names(@spoiled)} out of sequence."
    </p>
  }
}

pub view CorrectDialog(dryer_id: Str, step: Step, work: Work, on.close) {
  live decision = calls.deciding_on(work)

  // allow(unchecked-edit): The Seen has the whole entry, so a save can't undo a change to it.
  var draft = Draft.of(work.report())

  <FormDialog title="Correct {step.details.name}" on.close={on.close()}>
    // What was typed for one entry mustn't carry over to its repeat.
    <form
      edits={edit @draft}
      key="{step.id} {work.signed.at}"
      on.submit={
        await Server.work.correct(dryer_id, step.id, @decision.seen, form)
        await on.close()
      }
    >
      <TimeField label="Finished at" at={edit @draft.finished_at} originals={[work.finished_at]}/>
      <Field label="Reading or note" value={edit @draft.note} autocomplete="off"/>
      <p class="muted">
        "Your verifier and the loading's record will also show what you first entered."
      </p>
      <Buttons accept="Save" on.cancel={on.close()}/>
    </form>
  </FormDialog>
}

pub view VerifyDialog(
  dryer_id: Str,
  preparation: Preparation,
  work: Work,
  setbacks: List<Setback>,
  now: Moment,
  on.close,
) {
  live step = preparation.step
  live decision = calls.deciding_on(work)
  live rejections = setbacks.filter(it => it.is_rejection_of(@step.id))

  <FormDialog title="Verify {@step.details.name}" on.close={on.close()}>
    <form
      on.submit={
        await Server.work.verify(dryer_id, @step.id, @decision.seen)
        await on.close()
      }
    >
      // A long dialog opens at its buttons, so the work that's being signed for goes next to them.
      if not @rejections.is_empty() {
        <div class="alert warning">
          <div>
            <p>"Earlier work on this step was rejected."</p>
            <SetbackList setbacks={@rejections}/>
          </div>
        </div>
      }
      <WorkFacts preparation={preparation} work={work} now={now}/>
      <Buttons accept="I verify this step" on.cancel={on.close()}/>
    </form>
  </FormDialog>
}

pub view RejectDialog(dryer_id: Str, preparation: Preparation, work: Work, now: Moment, on.close) {
  live step = preparation.step
  live decision = calls.deciding_on(work)

  <FormDialog title="Reject {@step.details.name}" on.close={on.close()}>
    <form
      key={@step.id}
      on.submit={
        await Server.work.reject(dryer_id, @step.id, @decision.seen, form)
        await on.close()
      }
    >
      <WorkFacts preparation={preparation} work={work} now={now}/>
      <Field
        label="Reason"
        hint="The step will have to be recorded and verified again."
        name="reason"
        required
        autocomplete="off"
        autofocus
      />
      <Buttons accept="Reject it" is_destructive={true} on.cancel={on.close()}/>
    </form>
  </FormDialog>
}

view WorkFacts(preparation: Preparation, work: Work, now: Moment) {
  live listed = preparation.step.details.wording()
  live wording = preparation.signed_wording()

  if preparation.was_reworded() {
    <p class="alert warning">
      "This was done as {@wording.text()}. The checklist now says {@listed.text()}."
    </p>
  }
  <dl class="facts">
    if not @wording.procedure.is_blank() {
      <dt>"Procedure"</dt>
      <dd>{@wording.procedure}</dd>
    }
    <dt>"Done by"</dt>
    <dd>{work.signed.name}</dd>
    <dt>"Finished"</dt>
    <dd>{when(work.finished_at, now)}</dd>
    if work.was_entered_later() {
      <dt>"Entered later"</dt>
      <dd>{when(work.signed.at, now)}</dd>
    }
    if not work.note.is_blank() {
      <dt>"Note"</dt>
      <dd>{work.note}</dd>
    }
    if work.first_report is some(first) {
      <dt><strong class="warning">"Corrected"</strong></dt>
      <dd>"It first said {with_note(first, when(first.finished_at, now))}"</dd>
    }
  </dl>
}
