// The first screen, which lists the site's dryers.
import icons { Icon }
import widgets/dialog
import ./layout { Field, Shell }
import ../../src/account
import ../../src/dryers

view DryersScreen() at "/" in Shell {
  live me = await Server.account.me()
  live dryers = await Server.dryers.list()
  var is_adding = false

  <title>"Dryers"</title>
  <main class="flow">
    <header>
      <h1>"Dryers"</h1>
      if @me.may_supervise {
        <button on.click={@is_adding = true}><Icon name={icons.plus}/>"Add a dryer"</button>
      }
    </header>
    if @dryers.is_empty() {
      <div class="empty">
        <Icon name={icons.snowflake}/>
        <h2>"No dryers yet"</h2>
        <p>"A supervisor adds each freeze dryer, and lists what it needs before loading."</p>
      </div>
    }
    for dryer in @dryers {
      <article class="card dryer"><h2>{dryer.name}</h2></article>
    }
  </main>
  if @is_adding { <NewDryerDialog on.close={@is_adding = false}/> }
}

view NewDryerDialog(on.close) {
  <dialog.Dialog aria-label="Add a dryer" on.close={on.close()}>
    <form
      on.submit={
        _ = await Server.dryers.add(form)
        await on.close()
      }
    >
      <h2>"Add a dryer"</h2>
      <Field label="Name" name="name" placeholder="Lyo 1" required autocomplete="off" autofocus/>
      <footer>
        <button type="button" on.click={on.close()}>"Cancel"</button>
        <button class="primary">"Add"</button>
      </footer>
    </form>
  </dialog.Dialog>
}
