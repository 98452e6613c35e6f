// The steps that a dryer needs before loading. A supervisor edits them here, and others read them.
import calls
import icons { Icon }
import locale
import extra/sortable { Sortable }
import widgets/dialog
import ../../share/dryer { Step }
import ../../share/links
import ../../src/account
import ../../src/checklists
import ../../src/dryers
import ./checklist_dialogs { NewStepDialog, RenameDialog, StepEditor }
import ./dryer_frame { DryerFrame }

view ChecklistScreen(id: Text) at "/dryers/{id}/checklist" in DryerFrame {
  live me = await Server.account.me()
  live dryer = await Server.dryers.one(id)
  var is_adding = false
  var is_renaming = false

  <div class="row">
    <p class="muted">"Every one of these has to be verified and unexpired at loading."</p>
    if @me.may_supervise {
      <button class="ghost end" on.click={@is_renaming = true}>"Rename dryer"</button>
      <button class="primary" on.click={@is_adding = true}>
        <Icon name={icons.plus}/>
        "Add a step"
      </button>
    }
  </div>
  if @dryer.steps.is_empty() {
    <div class="empty">
      <Icon name={icons.list_checks}/>
      <h2>"No steps yet"</h2>
      <p>"A supervisor lists each preparation, and how long the site's procedure lets it stand."</p>
    </div>
  } else if @me.may_supervise {
    <SortableSteps dryer_id={id} steps={@dryer.steps}/>
  } else {
    <ul class="checklist">
      for step in @dryer.steps { <li><StepText step={step} steps={@dryer.steps}/></li> }
    </ul>
  }
  if @is_adding {
    <NewStepDialog dryer_id={id} steps={@dryer.steps} on.close={@is_adding = false}/>
  }
  if @is_renaming {
    <RenameDialog id={id} name={@dryer.name} on.close={@is_renaming = false}/>
  }
}

view SortableSteps(dryer_id: Str, steps: List<Step>) {
  // A step stays where it was dropped while its move is being saved.
  fn with_pending_moves() -> List<Step> {
    var shown = copy steps
    for move in Server.checklists.move_step.pending {
      at = shown.find_where(step => step.id == move.args.step_id) else continue
      moved = shown.remove(at)
      shown.insert(shown.find_where(step => move.args.next_id == step.id) else shown.size, moved)
    }

    shown
  }

  <Sortable
    class="checklist"
    label="Steps"
    items={with_pending_moves()}
    id={step => step.id}
    name={step => step.details.name}
    by_handle_only={true}
    on.move={Server.checklists.move_step(dryer_id, value.id, value.before)}
  >
    view row(step) {
      <StepText step={step} steps={steps}/>
      <StepButtons dryer_id={dryer_id} step={step} steps={steps}/>
    }
  </Sortable>
}

view StepText(step: Step, steps: List<Step>) {
  live details = step.details

  <div class="step-summary">
    <div class="step-text">
      <strong>{@details.name}</strong>
      if not @details.procedure.is_blank() { <small class="muted">{@details.procedure}</small> }
      if not @details.follows.is_empty() {
        <small>"Must follow {locale.list(links.names_of(steps, @details.follows))}"</small>
      }
    </div>
    <div class="step-life">
      <span>"Valid for {@details.life.text()}"</span>
      if @details.minutes_to_do is some(minutes) {
        <small class="muted">"Takes about {minutes.with_noun("minute", "minutes")}"</small>
      }
    </div>
  </div>
}

view StepButtons(dryer_id: Str, step: Step, steps: List<Step>) {
  live name = step.details.name
  live decision = calls.deciding_on(step)
  var is_editing = false

  <button class="ghost icon" aria-label="Edit {@name}" on.click={@is_editing = true}>
    <Icon name={icons.pencil}/>
  </button>
  <button
    class="ghost icon"
    aria-label="Remove {@name}"
    on.click={
      detail = "The dryer can then be loaded without it. Earlier loadings keep their record of it."
      if await dialog.confirm(
        "Remove {@name}?",
        detail: detail,
        accept: "Remove",
        is_destructive: true,
      ) {
        await Server.checklists.remove_step(dryer_id, @decision.seen)
      }
    }
  >
    <Icon name={icons.trash_2}/>
  </button>
  if @is_editing {
    <StepEditor dryer_id={dryer_id} step={step} steps={steps} on.close={@is_editing = false}/>
  }
}
