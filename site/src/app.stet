// The page. Each screen is a view with an address. To add one, write it in a file of its own and
// import that file here.
import calls { CallError }
import site
import ./dragon_picture { DragonPicture }
import ./layout { Layout }
import ./account_screen
import ./class_screen
import ./guide_screen
import ./home_screen
import ./homework_screen
import ./notebook_screen
import ./people_screen
import ./reset_screens
import ./sheet_editor
import ./sign_in_timer
import ./welcome { Welcome }

// A classroom's devices are shared, and a tutor's draft of a note is private.
const config = site.Config { erase_unsent_at_sign_out: true }

// This takes a screen's place if there's no such address, or if a query that the screen awaits is
// refused.
view ErrorPage(error: CallError) at else in Layout {
  // If a sign-in has ended here, it's the layout that offers another.
  live is_visitor = error.kind is :signed_out and not sign_in_timer.has_had_sign_in

  if @is_visitor {
    <Welcome/>
  } else {
    <main class="lost">
      <DragonPicture color={:sky} method={:flips} level={:four_digits} mood={:puzzled}/>
      <h1>{error.message}</h1>
      <a class="button primary" href="/">"Go home"</a>
    </main>
  }
}
