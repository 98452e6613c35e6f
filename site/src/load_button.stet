// The button that records a loading, and the last look that comes before it.
import calls
import icons { Icon }
import router
import widgets/toasts
import ../../share/board { Board }
import ../../share/plan { Plan }
import ../../share/readiness
import ../../share/sequence
import ../../share/setback { Setback }
import ../../src/loadings { Clearance }
import ./forms { Buttons, FormDialog }
import ./setback_list { SetbackList }
import ./step_row { Rewording, StatusBadge }
import ./times { length }

pub view LoadButton(board: Board, setbacks: List<Setback>, plan: Plan, now: Moment) {
  live is_ready = readiness.is_ready_at(board.preparations, now)
  var is_asking = false

  <button class.primary={@is_ready} disabled={not @is_ready} on.click={@is_asking = true}>
    <Icon name={if @is_ready { icons.package_check } else { icons.lock }}/>
    "Record loading"
  </button>
  if @is_asking {
    <LoadDialog
      board={board}
      setbacks={setbacks}
      plan={plan}
      now={now}
      on.close={@is_asking = false}
    />
  }
}

// Its button stays on even if a step expires meanwhile, since the server's refusal says which.
view LoadDialog(board: Board, setbacks: List<Setback>, plan: Plan, now: Moment, on.close) {
  live decision = calls.deciding_on(Clearance { plan, preparations: board.preparations })
  live standings = sequence.standings(board.preparations)

  <FormDialog title="Load {plan.batch} into {board.name}?" on.close={on.close()}>
    <form
      on.submit={
        id = await Server.loadings.record(board.id, @decision.seen)
        toasts.show("The loading has been recorded.", kind: :success)
        router.push("/loadings/{board.id}/{id}")
      }
    >
      <ul class="list last-look">
        for standing in @standings key standing.step().id {
          <li>
            <div>
              <p>{standing.step().details.name}</p>
              <Rewording preparation={standing.preparation}/>
            </div>
            <StatusBadge standing={standing} now={now}/>
          </li>
        }
      </ul>
      <div>
        <h3>"Rejections and removals"</h3>
        <SetbackList setbacks={setbacks}/>
      </div>
      if plan.at - now >= 1h {
        <p class="alert warning">"This is {length(plan.at - now)} before the planned time."</p>
      }
      <p class="muted">
        "Every step is checked again when you press the button. The record is permanent, and the next batch starts with a fresh checklist."
      </p>
      <Buttons accept="Load now" on.cancel={on.close()}/>
    </form>
  </FormDialog>
}
