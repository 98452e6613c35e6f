// The frames that go around the screens.
import avatar { Avatar }
import icons { Icon }
import router
import widgets/dialog
import widgets/menus
import widgets/toasts
import ./sign_in { SignInAgain }
import ../../src/account

// Goes around every screen.
pub view Layout(children: view()) {
  <title>"All Ready at Once"</title>
  if Server.session_ended { <SignInAgain/> }

  // An invisible screen keeps its typing and its scroll position.
  <div class.signed-out={Server.session_ended}>children()</div>

  // The last title wins, and the screen's may be private.
  if Server.session_ended { <title>"Sign in again"</title> }
}

// Goes around the screens that need no account.
pub view Porch(children: view()) in Layout { <main class="flow narrow porch">children()</main> }

// Goes around the screens that do.
pub view Shell(children: view()) in Layout {
  live me = await Server.account.me()

  task live { await Server.follow_changes() }

  <div class="shell">
    <header>
      <a class="brand" href="/"><Icon name={icons.snowflake}/>"All Ready at Once"</a>
      <nav>
        <a href="/" aria-current={current_if(["", "dryers"])}>
          <Icon name={icons.list_checks}/>
          "Dryers"
        </a>
        <a href="/loadings" aria-current={current_if(["loadings"])}>
          <Icon name={icons.package_check}/>
          "Loadings"
        </a>
        if @me.may_supervise {
          <a href="/people" aria-current={current_if(["people"])}>
            <Icon name={icons.users}/>
            "People"
          </a>
        }
      </nav>
      // Terminals on the floor are shared, so it's always plain who would be signing.
      <menus.Menu class="ghost" aria-label="Signed in as {@me.name}">
        view label() {
          <Avatar name={@me.name}/><span class="wide-only">{@me.name}</span>
        }
        <menus.MenuLink href="/account">"Change password"</menus.MenuLink>
        <menus.MenuItem on.click={Server.sign_out("/")}>"Sign out"</menus.MenuItem>
      </menus.Menu>
    </header>
    children()
  </div>
  <dialog.ConfirmDialog/>
  <toasts.ToastList/>
}

fn current_if(sections: [Str]) -> Literal? {
  if sections.has(router.segments().first() else "") { "page" } else { none }
}
