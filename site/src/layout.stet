// What the screens share.
import avatar { Avatar }
import icons { Icon }
import widgets/dialog
import widgets/toasts
import widgets/tooltips
import ../../src/account
import ./sign_in { SignInAgain }

// Goes around every screen.
pub view Layout(children: view()) {
  <title>"Always Another Room"</title>
  if Server.session_ended { <SignInAgain/> }

  // An invisible screen keeps its typing and its scroll position.
  <div class="night" class.signed-out={Server.session_ended}>
    children()
    <dialog.ConfirmDialog/>
    <toasts.ToastList/>
    <tooltips.Tooltips/>
  </div>

  // The last title wins, and the screen's may be private.
  if Server.session_ended { <title>"Sign in again"</title> }
}

// Goes around the screens that need an account.
pub view MemberLayout(children: view()) in Layout {
  live name = await Server.account.my_name()

  task live { await Server.follow_changes() }

  <TopBar>
    <a class="account" href="/account" aria-label="Your account">
      // A printed Name can begin with an invisible mark, which would be taken for an initial. The
      // initials have a box to themselves, so they can't turn any text around them.
      <Avatar name={Str(@name)}/>
      <span class="wide-only">{@name}</span>
    </a>
    <button class="ghost small" on.click={Server.sign_out("/")}>"Sign out"</button>
  </TopBar>
  children()
}

pub view SettingsLayout(children: view()) in MemberLayout {
  <main class="flow narrow">children()</main>
}

pub view VisitorLayout(children: view()) in Layout {
  <TopBar/>
  <main class="flow narrow">children()</main>
}

pub view TopBar(children: view()) {
  <header class="top-bar">
    <a class="wordmark" href="/"><Icon name={icons.infinity}/>"Always Another Room"</a>
    children()
  </header>
}

// An input and its label. If what's typed is refused, Stet puts the reason after the label, inside
// the div.
pub view Field(label: Str, ...input) {<div><label>{label} <input .../></label></div>}
