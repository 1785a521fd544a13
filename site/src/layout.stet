// What the screens share.
import avatar { Avatar }
import icons { Icon }
import router
import widgets/dialog
import widgets/toasts
import ../../src/account
import ./sign_in { SignInAgain, SignInForm }

// Goes around every screen.
pub view Layout(children: view()) {
  <title>"Post Quem"</title>
  if Server.session_ended { <SignInAgain/> }

  // An invisible screen keeps its typing and its scroll position.
  <div class.signed-out={Server.session_ended}>children()</div>
  <dialog.ConfirmDialog/>
  <toasts.ToastList/>

  // The last title wins, and the screen's may be private.
  if Server.session_ended { <title>"Sign in again"</title> }
}

// Adds the header. It waits for the server, so the error page can't be in it.
pub view Shell(children: view()) in Layout {
  live me = await Server.account.me()
  live section = router.segments().first() else ""

  // Shows what other people have done meanwhile.
  task live { await Server.follow_changes() }

  <div class="shell">
    <header>
      <a class="brand" href="/"><Icon name={icons.layers}/>"Post Quem"</a>
      if @me?.is_in_charge == true {
        <nav>
          <a href="/" aria-current={if @section is "" | "sites" { "page" }}>
            <Icon name={icons.shovel}/>"Excavations"
          </a>
          <a href="/people" aria-current={if @section == "people" { "page" }}>
            <Icon name={icons.users}/>"People"
          </a>
        </nav>
      }
      if @me is some(me) {
        <a class="account-link end" href="/account" aria-label="Your account">
          <span class="wide-only">{me.name}</span>
          <Avatar name={me.name}/>
        </a>
      } else {
        <SignInButton/>
      }
    </header>
    children()
  </div>
}

// Goes around a screen that is one small form.
pub view Narrow(children: view()) in Shell { <main class="flow narrow">children()</main> }

// Signing in from a dialog keeps a reader on the page that they were reading.
view SignInButton() {
  var is_open = false

  <button class="end" on.click={@is_open = true}>"Sign in"</button>
  if @is_open {
    <dialog.Dialog class="sign-in-dialog" aria-label="Your account" on.close={@is_open = false}>
      <SignInForm/>
    </dialog.Dialog>
  }
}

// An input and its label. If what's typed is refused, Stet puts the reason after the label, inside
// the div.
pub view Field(label: Str, ...input) {<div><label>{label} <input .../></label></div>}

// The foot of a form in a dialog. Cancel is inside the form, so it can't be pressed during a save.
pub view FormButtons(submit: Str, on.cancel, children: view()) {
  <footer>
    children()
    <button type="button" on.click={on.cancel()}>"Cancel"</button>
    <button class="primary">{submit}</button>
  </footer>
}
