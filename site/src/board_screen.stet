// How one dryer stands, and where its steps are recorded and verified.
import icons { Icon }
import ../../src/account
import ../../src/boards
import ./dryer_frame { DryerFrame }
import ./step_row { StepRow }
import ./times

view BoardScreen(id: Text) at "/dryers/{id}" in DryerFrame {
  live me = await Server.account.me()
  live board = await Server.boards.one(id)
  live clock = times.server_clock(@board.now)

  if @board.preparations.is_empty() {
    <div class="empty">
      <Icon name={icons.list_checks}/>
      <h2>"No checklist yet"</h2>
      <p>"This dryer can't be loaded until a supervisor has listed its preparations."</p>
      if @me.may_supervise {
        <a class="button primary" href="/dryers/{id}/checklist">"Write the checklist"</a>
      }
    </div>
  } else {
    <ul class="steps">
      for preparation in @board.preparations key preparation.step.id {
        <StepRow dryer_id={id} preparation={preparation} my_id={@me.id} now={@clock.now}/>
      }
    </ul>
  }
}
