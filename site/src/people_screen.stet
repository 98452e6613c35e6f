// The list of accounts. For an operator the query is refused, and they get the error page.
import avatar { Avatar }
import icons { Icon }
import widgets/toasts
import ../../src/account
import ../../src/people { Person }
import ../../src/roles { Role }
import ./forms { Buttons, Field, FormDialog }
import ./layout { Shell }

view PeopleScreen() at "/people" in Shell {
  live everyone = await Server.people.list()
  live me = await Server.account.me()
  live is_admin = @me.role is :admin
  var is_inviting = false

  <title>"People"</title>
  <main class="flow">
    <header>
      <hgroup>
        <h1>"People"</h1>
        <p>"Give each person just one account, so that nobody can verify their own work."</p>
      </hgroup>
      <button class="primary" on.click={@is_inviting = true}>
        <Icon name={icons.user_plus}/>
        "Invite someone"
      </button>
    </header>
    <ul class="card list people">
      for person in @everyone { <PersonRow person={person} is_admin={@is_admin}/> }
    </ul>
  </main>
  if @is_inviting {
    <InviteDialog is_admin={@is_admin} on.close={@is_inviting = false}/>
  }
}

view InviteDialog(is_admin: Bool, on.close) {
  <FormDialog title="Invite someone" on.close={on.close()}>
    <form
      on.submit={
        await Server.people.invite(form)
        toasts.show("A link to choose a password is on its way to them.", kind: :success)
        await on.close()
      }
    >
      <Field
        label="Their name"
        hint="This is what they sign with."
        name="name"
        required
        autocomplete="off"
        autofocus
      />
      <Field label="Their email" name="email" type="email" required autocomplete="off"/>
      <label>
        "Their role"
        <select name="role">
          for role in Role.all.filter(it => is_admin or it is :operator) key role {
            <option value={role}>{role.name}</option>
          }
        </select>
      </label>
      if is_admin {
        <p class="muted">"An admin can demote or disable any other admin, including you."</p>
      }
      <Buttons accept="Invite" on.cancel={on.close()}/>
    </form>
  </FormDialog>
}

view PersonRow(person: Person, is_admin: Bool) {
  <li tabindex="-1">
    <Avatar name={person.name}/>
    <div>
      <span class="row">
        <strong>{person.name}</strong>
        <span class="badge" class.primary={person.role is not :operator}>{person.role.name}</span>
        if person.is_invited { <span class="badge warning">"invited"</span> }
        if person.is_disabled { <span class="badge danger">"disabled"</span> }
      </span>
      <small>{person.email}</small>
    </div>
    if person.may_change { <PersonButtons person={person} is_admin={is_admin}/> }
  </li>
}

view PersonButtons(person: Person, is_admin: Bool) {
  live verb = if person.is_disabled { "Enable" } else { "Disable" }

  for role in Role.all.filter(it => is_admin and it != person.role) key role {
    <button
      class="small ghost"
      aria-label="Make {person.email} {role.name}"
      on.click={await Server.people.set_role(person.id, role)}
    >
      "Make {role.name}"
    </button>
  }
  if person.is_invited {
    <button
      class="small"
      aria-label="Withdraw {person.email}"
      on.click={await Server.people.withdraw(person.id)}
    >
      "Withdraw"
    </button>
  }
  <button
    class="small"
    aria-label="{@verb} {person.email}"
    on.click={await Server.people.set_disabled(person.id, not person.is_disabled)}
  >
    {@verb}
  </button>
}
