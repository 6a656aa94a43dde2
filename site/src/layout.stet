// What the screens share.
import avatar { Avatar }
import drafts
import icons { Icon }
import router
import widgets/dialog
import widgets/toasts
import ../../src/account
import ./sign_in { SignInAgain }
import ./sign_in_timer

// Goes around every screen, and puts the way in over it once a sign-in has ended, or may have.
pub view Layout(children: view()) {
  live needs_sign_in = sign_in_timer.phase is :cut_off | :ended

  task start_timer { sign_in_timer.start() }

  <title>"Teach the Little Dragon"</title>
  if @needs_sign_in { <SignInAgain/> }
  <Curtain is_closed={@needs_sign_in} closed_title="Sign in again">children()</Curtain>
}

// While it's closed, what's inside is invisible, but keeps its typing and its scroll position.
view Curtain(is_closed: Bool, closed_title: Str, children: view(), ...div) {
  <div class.curtained={is_closed} ...>children()</div>

  // The last title wins, and the screen's may be private.
  if is_closed { <title>{closed_title}</title> }
}

// Goes around the screens that need no account. Someone who has one may leave typing there too.
pub view Porch(children: view()) in Layout {
  <main class="flow narrow">children()</main>
}

// Goes around the screens that need an account.
pub view Shell(children: view()) in Layout {
  live name = await Server.account.my_name()
  live is_tutor = await Server.account.is_tutor()

  // A child sees new homework, and a tutor sees each lesson, as it happens.
  task live { await Server.follow_changes() }

  // A page that doesn't know when to hide the work mustn't show any. The server draws this closed
  // too, so it stays closed if the page's script is lost.
  <Curtain
    class="shell"
    is_closed={sign_in_timer.phase is :unknown}
    closed_title="Teach the Little Dragon"
  >
    <header class.for-tutor={@is_tutor}>
      <a class="brand" href="/"><Icon name={icons.flame}/>"Little Dragon"</a>
      <nav>
        if @is_tutor {
          <NavLink to="/class"><Icon name={icons.school}/>"Class"</NavLink>
          <NavLink to="/homework"><Icon name={icons.notebook_pen}/>"Homework"</NavLink>
          <NavLink to="/muddles"><Icon name={icons.puzzle}/>"Muddles"</NavLink>
          <NavLink to="/people"><Icon name={icons.users}/>"People"</NavLink>
        } else {
          <NavLink to="/"><Icon name={icons.pencil}/>"Teach"</NavLink>
          <NavLink to="/notebook"><Icon name={icons.book_open}/>"Notebook"</NavLink>
        }
      </nav>
      <div class="row">
        <a class="account" href="/account" aria-label="Your account">
          <Avatar name={@name}/>
          <span class="wide-only">{@name}</span>
        </a>
        <button class="ghost small" on.click={Server.sign_out("/")}>"Sign out"</button>
      </div>
    </header>
    <main class="flow">
      children()
      <drafts.UnsavedDrafts/>
    </main>
  </Curtain>
  <dialog.ConfirmDialog/>
  <toasts.ToastList/>
}

view NavLink(to: Href, children: view()) {
  live section = router.segments().first() else ""
  live is_current = "/{@section}" == "{to}"

  <a href={to} aria-current={if @is_current { "page" }}>
    children()
  </a>
}

// Goes around the tutor's screens, so that a child is told why they can't see one.
pub view TutorShell(children: view()) in Shell {
  live _checked = await Server.account.check_is_tutor()

  children()
}

// An input and its label. If what's typed is refused, Stet puts the reason after the label, inside
// the div.
pub view Field(label: Str, ...input) {<div><label>{label} <input .../></label></div>}
