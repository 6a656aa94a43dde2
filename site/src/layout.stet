// What the screens share.
import avatar { Avatar }
import drafts
import icons { Icon }
import router
import widgets/dialog
import widgets/toasts
import ../../src/account
import ./sign_in { SignInAgain }
import ./sign_in_timer

// Goes around every screen.
pub view Layout(children: view()) {
  <title>"Teach the Little Dragon"</title>
  if sign_in_timer.is_over { <SignInAgain/> }

  // An invisible screen keeps its typing and its scroll position.
  <div class.signed-out={sign_in_timer.is_over}>children()</div>

  // The last title wins, and the screen's may be private.
  if sign_in_timer.is_over { <title>"Sign in again"</title> }
}

// Goes around the screens that a visitor can reach.
pub view Porch(children: view()) in Layout {
  // Someone who is signed in can reach them too, and leave their typing there.
  task start_timer { sign_in_timer.start() }

  <main class="flow narrow">children()</main>
}

// Goes around the screens that need an account.
pub view Shell(children: view()) in Layout {
  live name = await Server.account.my_name()
  live is_tutor = await Server.account.is_tutor()

  // A child sees new homework, and a tutor sees each lesson, as it happens.
  task live { await Server.follow_changes() }
  task start_timer { sign_in_timer.start() }

  // The server draws this hidden too, so it stays hidden if the page's script is lost.
  <div class="shell" class.signed-out={not sign_in_timer.knows_the_end}>
    <header class.for-tutor={@is_tutor}>
      <a class="brand" href="/"><Icon name={icons.flame}/>"Little Dragon"</a>
      <nav>
        if @is_tutor {
          <NavLink to="/class"><Icon name={icons.school}/>"Class"</NavLink>
          <NavLink to="/homework"><Icon name={icons.notebook_pen}/>"Homework"</NavLink>
          <NavLink to="/muddles"><Icon name={icons.puzzle}/>"Muddles"</NavLink>
          <NavLink to="/people"><Icon name={icons.users}/>"People"</NavLink>
        } else {
          <NavLink to="/"><Icon name={icons.pencil}/>"Teach"</NavLink>
          <NavLink to="/notebook"><Icon name={icons.book_open}/>"Notebook"</NavLink>
        }
      </nav>
      <div class="row">
        <a class="account" href="/account" aria-label="Your account">
          <Avatar name={@name}/>
          <span class="wide-only">{@name}</span>
        </a>
        <button class="ghost small" on.click={Server.sign_out("/")}>"Sign out"</button>
      </div>
    </header>
    <main class="flow">
      children()
      <drafts.UnsavedDrafts/>
    </main>
  </div>
  <dialog.ConfirmDialog/>
  <toasts.ToastList/>
  if not sign_in_timer.knows_the_end { <title>"Teach the Little Dragon"</title> }
}

view NavLink(to: Href, children: view()) {
  live section = router.segments().first() else ""
  live is_current = "/{@section}" == "{to}"

  <a href={to} aria-current={if @is_current { "page" }}>
    children()
  </a>
}

// Goes around the tutor's screens, so that a child is told why they can't see one.
pub view TutorShell(children: view()) in Shell {
  live _checked = await Server.account.check_is_tutor()

  children()
}

// An input and its label. If what's typed is refused, Stet puts the reason after the label, inside
// the div.
pub view Field(label: Str, ...input) {<div><label>{label} <input .../></label></div>}
