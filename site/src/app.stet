// The page, which is made of the screens that are imported here.
import calls { CallError }
import site
import ./layout { Doorway, Layout }
import ./account_screen
import ./appeal_lists
import ./appeal_screen
import ./boat_forms
import ./boat_screen
import ./boats_screen
import ./club_screen
import ./desk_screen
import ./people_screen
import ./race_forms
import ./races_screens
import ./reset_screens
import ./sign_in { SignInForm }

const config = site.Config {}

// This takes a screen's place if there's no such address, or if a query that the screen awaits is
// refused.
view ErrorPage(error: CallError) at else in Layout {
  // If a session has just ended, the layout is already offering a sign-in.
  if error.kind is :signed_out and not Server.session_ended {
    <Doorway><SignInForm/></Doorway>
  } else {
    <main class="flow narrow">
      <h1>{error.message}</h1>
      <a href="/">"Back to the appeal desk"</a>
    </main>
  }
}
