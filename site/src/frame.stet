// What goes around the screens.
import avatar { Avatar }
import icons { Icon }
import router
import widgets/dialog
import widgets/toasts
import ../../src/account
import ./sign_in { SignInAgain }

// Goes around every screen, including the sign-in form.
pub view Frame(children: view()) {
  <title>"Scent Trials"</title>
  if Server.session_ended { <SignInAgain/> }

  // An invisible screen keeps its typing and its scroll position.
  <div class.signed-out={Server.session_ended}>children()</div>
  <dialog.ConfirmDialog/>
  <toasts.ToastList/>

  // The last title wins, and the screen's may be private.
  if Server.session_ended { <title>"Sign in again"</title> }
}

// Goes around the screens for someone who can't sign in yet.
pub view Doorway(children: view()) in Frame { <main class="flow narrow">children()</main> }

// Goes around the screens that need an account.
pub view Shell(children: view()) in Frame {
  live name = await Server.account.my_name()
  live is_instructor = await Server.account.is_instructor()
  live section = router.segments().first() else "sessions"

  // A class moves on while everyone's phone is open, so the screens follow what the others do.
  task live { await Server.follow_changes() }

  <div class="shell">
    <header>
      <a class="brand" href="/"><Icon name={icons.paw_print}/>"Scent Trials"</a>
      <nav>
        <a href="/" aria-current={if @section is "sessions" | "plan" | "courses" { "page" }}>
          <Icon name={icons.calendar_days}/>
          "Sessions"
        </a>
        <a href="/dogs" aria-current={if @section == "dogs" { "page" }}>
          <Icon name={icons.dog}/>
          "My dogs"
        </a>
        if @is_instructor {
          <a href="/people" aria-current={if @section == "people" { "page" }}>
            <Icon name={icons.users}/>
            "People"
          </a>
        }
      </nav>
      <div class="row">
        <a class="account" href="/account" aria-label="Your account">
          <Avatar name={@name}/>
          <span class="wide-only">{@name}</span>
        </a>
        <button class="ghost small" on.click={Server.sign_out("/")}>"Sign out"</button>
      </div>
    </header>
    <main class="flow">children()</main>
  </div>
}

// An input and its label. If what's typed is refused, Stet puts the reason after the label, inside
// the div.
pub view Field(label: Str, ...input) {<div><label>{label} <input .../></label></div>}
