// The first screen, which lists the site's dryers.
import icons { Icon }
import router
import ./dryer_card { DryerCard }
import ./forms { Buttons, Field, FormDialog }
import ./layout { Shell }
import ../../share/board { Board }
import ../../src/account
import ../../src/boards
import ../../src/dryers

view DryersScreen() at "/" in Shell {
  live me = await Server.account.me()
  live dryers = await Server.boards.all()
  var is_adding = false

  <title>"Dryers"</title>
  <main class="flow">
    <header>
      <h1>"Dryers"</h1>
      if @me.may_supervise {
        <button on.click={@is_adding = true}><Icon name={icons.plus}/>"Add a dryer"</button>
      }
    </header>
    if @dryers.is_empty() {
      <div class="empty">
        <Icon name={icons.snowflake}/>
        <h2>"No dryers yet"</h2>
        <p>"A supervisor adds each freeze dryer, and lists what it needs before loading."</p>
      </div>
    }
    for board in @dryers { <DryerCard board={board}/> }
  </main>
  if @is_adding {
    <NewDryerDialog others={@dryers} on.close={@is_adding = false}/>
  }
}

view NewDryerDialog(others: List<Board>, on.close) {
  <FormDialog title="Add a dryer" on.close={on.close()}>
    <form
      on.submit={
        id = await Server.dryers.add(form)
        router.push("/dryers/{id}/checklist")
      }
    >
      <Field label="Name" name="name" placeholder="Lyo 1" required autocomplete="off" autofocus/>
      if not others.is_empty() {
        <label>
          "Checklist"
          <select name="copy_from">
            <option value="">"Start with an empty one"</option>
            for other in others { <option value={other.id}>"Copy from {other.name}"</option> }
          </select>
        </label>
      }
      <Buttons accept="Add" on.cancel={on.close()}/>
    </form>
  </FormDialog>
}
