// The loading that's planned for a dryer, and a supervisor's forms for it.
import calls
import editing { Draft }
import icons { Icon }
import ../../share/board { Board }
import ../../share/plan { Plan }
import ../../src/plans
import ./forms { Buttons, Field, FormDialog, TimeField }
import ./times { length, when }

pub view PlanCard(board: Board, may_change: Bool, now: Moment) {
  var is_adding = false

  <section class="card plan">
    <small class="muted">"Planned loading"</small>
    if board.plan is some(plan) {
      <h2>"{plan.batch}, {when(plan.at, now)}"</h2>
      <div class="row">
        <Countdown plan={plan} now={now}/>
        if may_change { <PlanButtons dryer_id={board.id} plan={plan}/> }
      </div>
    } else {
      <h2>"Nothing is planned"</h2>
      <LastLoading board={board} now={now}/>
      if may_change {
        <button on.click={@is_adding = true}>
          <Icon name={icons.calendar_plus}/>
          "Plan a loading"
        </button>
      } else {
        <p class="muted">"A supervisor plans a batch before it can be loaded."</p>
      }
    }
  </section>
  if @is_adding {
    <NewPlanDialog dryer_id={board.id} on.close={@is_adding = false}/>
  }
}

pub view Countdown(plan: Plan, now: Moment) {
  if plan.at < now {
    <span class="danger">"Overdue by {length(now - plan.at)}"</span>
  } else {
    <span class="muted">"In {length(plan.at - now)}"</span>
  }
}

pub view LastLoading(board: Board, now: Moment) {
  last = board.last_loaded else return

  <p><a href="/loadings/{board.id}/{last.id}">{last.batch}</a>" was loaded {when(last.at, now)}"</p>
}

view PlanButtons(dryer_id: Str, plan: Plan) {
  var is_changing = false
  var is_canceling = false

  <button class="small end" on.click={@is_changing = true}>"Change"</button>
  <button class="small ghost" on.click={@is_canceling = true}>"Call off"</button>
  if @is_changing {
    <PlanEditor dryer_id={dryer_id} plan={plan} on.close={@is_changing = false}/>
  }
  if @is_canceling {
    <CancelDialog dryer_id={dryer_id} plan={plan} on.close={@is_canceling = false}/>
  }
}

view NewPlanDialog(dryer_id: Str, on.close) {
  <FormDialog title="Plan a loading" on.close={on.close()}>
    <form
      key={dryer_id}
      on.submit={
        await Server.plans.add(dryer_id, form)
        await on.close()
      }
    >
      <Field label="Batch" name="batch" required autocomplete="off" autofocus/>
      <Field label="Loading time" name="at" type="datetime-local" required/>
      <Buttons accept="Plan it" on.cancel={on.close()}/>
    </form>
  </FormDialog>
}

pub view PlanEditor(dryer_id: Str, plan: Plan, suggested: Moment? = none, on.close) {
  var draft = Draft.of(plan)
  var opened_with = suggested else plan.at

  // This counts as typing. A preset would go on following the slider, which the clock moves and a
  // colleague's change resets.
  task enter_suggestion {
    at = suggested else return
    await next_draw()  // The form starts its draft afresh as it appears.
    @draft.at.set(at)
  }

  <FormDialog title="Change the plan" on.close={on.close()}>
    <form
      edits={edit @draft}
      key={dryer_id}
      on.submit={
        await Server.plans.change(dryer_id, form)
        await on.close()
      }
    >
      <Field label="Batch" value={edit @draft.batch} required autocomplete="off"/>
      <TimeField label="Loading time" at={edit @draft.at} originals={[@opened_with, plan.at]}/>
      <Field
        label="Reason"
        hint="Optional. It goes in the history."
        name="reason"
        autocomplete="off"
      />
      <Buttons accept="Save" on.cancel={on.close()}/>
    </form>
  </FormDialog>
}

view CancelDialog(dryer_id: Str, plan: Plan, on.close) {
  live decision = calls.deciding_on(plan)

  <FormDialog title="Call off {plan.batch}?" on.close={on.close()}>
    <form
      key={dryer_id}
      on.submit={
        await Server.plans.cancel(dryer_id, @decision.seen, form)
        await on.close()
      }
    >
      <p>"The steps that are done will count toward the next batch, until they expire."</p>
      <Field
        label="Reason"
        hint="Optional. It goes in the history."
        name="reason"
        autocomplete="off"
      />
      <Buttons accept="Call it off" is_destructive={true} on.cancel={on.close()}/>
    </form>
  </FormDialog>
}
