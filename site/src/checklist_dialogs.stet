// The forms that a supervisor opens from a checklist.
import editing { Draft }
import ../../share/dryer { Name, Step, StepDetails, Unit }
import ../../src/checklists
import ../../src/dryers
import ./forms { Buttons, Field, FormDialog }

pub view NewStepDialog(dryer_id: Str, steps: List<Step>, on.close) {
  var draft = Draft<StepDetails>.blank()

  <FormDialog title="Add a step" on.close={on.close()}>
    <form
      edits={edit @draft}
      key={dryer_id}
      on.submit={
        await Server.checklists.add_step(dryer_id, form)
        await on.close()
      }
    >
      <StepFields step={edit @draft} others={steps}/>
      <Buttons accept="Add" on.cancel={on.close()}/>
    </form>
  </FormDialog>
}

pub view StepEditor(dryer_id: Str, step: Step, steps: List<Step>, on.close) {
  var draft = Draft.of(step.details)

  <FormDialog title="Edit the step" on.close={on.close()}>
    <form
      edits={edit @draft}
      key={step.id}
      on.submit={
        await Server.checklists.change_step(dryer_id, step.id, form)
        await on.close()
      }
    >
      <StepFields step={edit @draft} others={steps.filter(it => it.id != step.id)}/>
      <p class="alert">
        "A shorter life applies at once. A longer one applies from the next time the step is done."
        " Work that's already done still counts under a new name or procedure, so reject any that mustn't."
      </p>
      <Buttons accept="Save" on.cancel={on.close()}/>
    </form>
  </FormDialog>
}

view StepFields(edit step: Draft<StepDetails>, others: List<Step>) {
  live offered = Set.of(others.map(it => it.id))

  // Once a step is removed it has no box, so nobody could untick it.
  task forget_removed_steps {
    run while @step.follows.any(id => not @offered.has(id.text()))

    @step.follows.retain(id => @offered.has(id.text()))
  }

  <Field label="Step" value={edit @step.name} placeholder="Leak test" required autofocus/>
  <div class="field-pair">
    <Field label="Stays valid for" value={edit @step.life.amount} inputmode="numeric" required/>
    <label>
      "Unit"
      <select value={edit @step.life.unit}>
        for unit in Unit.all { <option value={unit.name}>{unit.name}</option> }
      </select>
    </label>
  </div>
  <Field
    label="Minutes it takes"
    hint="Optional. With this, operators are told when to start."
    value={edit @step.minutes_to_do}
    inputmode="numeric"
  />
  <Field
    label="Procedure"
    hint="Optional. Its number, or what counts as a pass."
    value={edit @step.procedure}
  />
  if not others.is_empty() {
    <fieldset class="must-follow">
      <legend>"Must follow"</legend>
      for other in others {
        <label>
          <input type="checkbox" value={other.id} checked={edit @step.follows}/>
          {other.details.name}
        </label>
      }
    </fieldset>
  }
}

pub view RenameDialog(id: Str, name: Name, on.close) {
  var draft = Draft.of(name)

  <FormDialog title="Rename the dryer" on.close={on.close()}>
    <form
      edits={edit @draft}
      key={id}
      on.submit={
        await Server.dryers.rename(id, form)
        await on.close()
      }
    >
      <Field label="Name" value={edit @draft} required autofocus/>
      <Buttons accept="Save" on.cancel={on.close()}/>
    </form>
  </FormDialog>
}
