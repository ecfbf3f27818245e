// What the screens share.
import avatar { Avatar }
import drafts
import icons { Icon }
import router
import widgets/dialog
import widgets/toasts
import ../../src/account
import ./bidi { isolate }
import ./sign_in { SignInAgain }

// Goes around every screen.
pub view Layout(children: view()) {
  <title>"Who Gave Ground"</title>
  if Server.session_ended { <SignInAgain/> }

  // An invisible screen keeps its typing and its scroll position.
  <div class.signed-out={Server.session_ended}>children()</div>

  // The last title wins, and the screen's may be private.
  if Server.session_ended { <title>"Sign in again"</title> }
}

// Goes around the screens that need no account.
pub view Lobby(children: view()) in Layout { <main class="flow narrow">children()</main> }

// Goes around the screens that need an account.
pub view Shell(children: view()) in Layout {
  live me = await Server.account.me()
  live section = router.segments().first() else "deals"

  // Shows what colleagues have done meanwhile.
  task live { await Server.follow_changes() }

  <div class="shell">
    <header>
      <a class="brand" href="/"><Icon name={icons.scale}/>"Who Gave Ground"</a>
      <nav>
        <a href="/" aria-current={if @section == "deals" { "page" }}>
          <Icon name={icons.book_open}/>
          "Deals"
        </a>
        if @me.allowed.has(:manage_people) {
          <a href="/people" aria-current={if @section == "people" { "page" }}>
            <Icon name={icons.users}/>
            "People"
          </a>
        }
      </nav>
      <div class="row">
        <a class="me" href="/account" aria-label="Your account">
          <Avatar name={@me.name}/>
          <span class="wide-only">
            {isolate(@me.name)} <small class="muted">{@me.role.title}</small>
          </span>
        </a>
        <button class="ghost small" on.click={Server.sign_out("/")}>"Sign out"</button>
      </div>
    </header>
    <main class="flow"><drafts.UnsavedDrafts/>children()</main>
  </div>
  <dialog.ConfirmDialog/>
  <toasts.ToastList/>
}

// An input and its label. If what's typed is refused, Stet puts the reason after the label, inside
// the div.
pub view Field(label: Str, ...input) {<div><label>{label} <input .../></label></div>}

// Goes first in a form that only its own button may save. Enter in a field of any kind presses a
// form's first button, and this one does nothing. Chromium would skip one that's disabled.
pub view IgnoreEnter() {
  <button hidden aria-label="Do nothing" on.click.prevent={}></button>
}

// Forgets what was typed in its form, which a link wouldn't, and goes to another screen.
pub view CancelButton(to: Href) {
  <button
    type="button"
    on.click={
      form.reset()
      router.push(to)
    }
  >
    "Cancel"
  </button>
}

// The buttons at the foot of a form's side panel.
pub view SaveOrCancel(save: Str, back_to: Href) {
  <div class="row">
    <button class="primary">{save}</button>
    <CancelButton to={back_to}/>
  </div>
}
