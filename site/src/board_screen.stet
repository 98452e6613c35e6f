// How one dryer stands against its planned loading, and where its steps are recorded and verified.
import icons { Icon }
import ../../share/board { Board }
import ../../share/outlook { outlook_for }
import ../../share/sequence
import ../../share/setback { Setback }
import ../../src/account
import ../../src/boards
import ./dryer_frame { DryerFrame }
import ./load_button { LoadButton }
import ./plan_card { PlanCard }
import ./slip_control { SlipControl }
import ./step_row { StepRow }
import ./timeline { Legend, Ruler }
import ./times
import ./together_row { TogetherRow }
import ./verdict { Verdict }

view BoardScreen(id: Text) at "/dryers/{id}" in DryerFrame {
  live me = await Server.account.me()
  live shown = await Server.boards.one(id)
  live board = @shown.board
  live clock = times.server_clock(@board.now)

  <div class="board-top">
    <Verdict preparations={@board.preparations} planned={@board.plan?.at} now={@clock.now}>
      if @board.plan is some(plan) {
        <LoadButton board={@board} setbacks={@shown.setbacks} plan={plan} now={@clock.now}/>
      }
    </Verdict>
    <PlanCard board={@board} may_change={@me.may_supervise} now={@clock.now}/>
  </div>
  if @board.preparations.is_empty() {
    <div class="empty">
      <Icon name={icons.list_checks}/>
      <p>"This dryer can't be loaded until a supervisor has listed its preparations."</p>
      if @me.may_supervise {
        <a class="button primary" href="/dryers/{id}/checklist">"Write the checklist"</a>
      }
    </div>
  } else {
    <Steps
      board={@board}
      setbacks={@shown.setbacks}
      may_supervise={@me.may_supervise}
      now={@clock.now}
    />
  }
}

view Steps(board: Board, setbacks: List<Setback>, may_supervise: Bool, now: Moment) {
  var slip_stop = 0
  live plan = board.plan
  live standings = sequence.standings(board.preparations)
  live frame = timeline.frame_for(now, @plan.map(it => slip_control.time_at(@slip_stop, it, now)))
  live outlook = @frame.loading.map(at => outlook_for(@standings, now, at))
  live starts = @outlook?.starts(@standings, now, @frame.loading else now)

  // A slip that was tried on the old plan would be added to the new one.
  task follow_plan {
    restart on @plan

    @slip_stop = 0
  }

  <section class="card chart" aria-label="Steps">
    if @plan is some(planned) and @outlook is some(outlook) {
      <SlipControl
        dryer_id={board.id}
        standings={@standings}
        outlook={outlook}
        plan={planned}
        may_change={may_supervise}
        now={now}
        stop={edit @slip_stop}
      />
    }
    <div class="step ruler-row"><Ruler frame={@frame}/></div>
    <TogetherRow
      preparations={board.preparations}
      standings={@standings}
      outlook={@outlook}
      frame={@frame}
    />
    <ul class="steps">
      for standing in @standings key standing.step().id {
        <StepRow
          dryer_id={board.id}
          standing={standing}
          standings={@standings}
          start={@starts?.get(standing.step().id)}
          setbacks={setbacks}
          my_id={board.viewer_id}
          frame={@frame}
        />
      }
    </ul>
    <Legend has_links={board.preparations.any(it => not it.step.details.follows.is_empty())}/>
  </section>
}
