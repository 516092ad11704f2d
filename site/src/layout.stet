// What the screens share.
import avatar { Avatar }
import icons { Icon }
import widgets/dialog
import widgets/menus
import widgets/toasts
import widgets/tooltips
import ../../src/account
import ./sign_in { SignInAgain }

// Goes around every screen.
pub view Layout(children: view()) {
  <title>"Where the Sprint Ends"</title>
  if Server.session_ended { <SignInAgain/> }

  // An invisible screen keeps its typing and its scroll position.
  <div class.signed-out={Server.session_ended}>
    children()
    <dialog.ConfirmDialog/>
    <toasts.ToastList/>
    <tooltips.Tooltips/>
  </div>

  // The last title wins, and the screen's may be private.
  if Server.session_ended { <title>"Sign in again"</title> }
}

// Goes around the screens that need an account, but aren't about one team.
pub view AccountLayout(children: view()) in Layout {
  live name = await Server.account.my_name()

  <div class="shell">
    <header>
      <a class="brand" href="/"><Icon name={icons.scissors_line_dashed}/>"Where the Sprint Ends"</a>
      <AccountMenu name={@name}/>
    </header>
    <main class="flow narrow">children()</main>
  </div>
}

// Goes around the forms that a visitor can use.
pub view VisitorLayout(children: view()) in Layout { <main class="flow narrow">children()</main> }

pub view AccountMenu(name: Str) {
  <div class="row end">
    <menus.Menu class="ghost" aria-label="Your menu">
      view label() {
        <Avatar name={name}/>
        <span class="wide-only">{name}</span>
      }
      <menus.MenuLink href="/">"Your teams"</menus.MenuLink>
      <menus.MenuLink href="/account">"Your account"</menus.MenuLink>
      <menus.MenuItem on.click={Server.sign_out("/")}>"Sign out"</menus.MenuItem>
    </menus.Menu>
  </div>
}

// An input and its label. If what's typed is refused, Stet puts the reason after the label, inside
// the div.
pub view Field(label: Str, ...input) {<div><label>{label} <input .../></label></div>}

// A click outside would close a plain Dialog, and throw away what was typed in it.
pub view FormDialog(on.close, children: view(), ...dialog) {
  <dialog.AlertDialog role="dialog" on.close={on.close()} ...>children()</dialog.AlertDialog>
}

pub view DialogButtons(accept: Str, on.cancel) {
  <footer>
    <button type="button" on.click={on.cancel()}>"Cancel"</button>
    <button class="primary">{accept}</button>
  </footer>
}
