// The page. Each screen is a view with an address.
import calls { CallError }
import site
import ./layout { Doorway, Layout }
import ./account_screen
import ./catch_up_screen
import ./my_tasks_screen
import ./people_screen
import ./reset_screens
import ./sign_in { SignInForm }
import ./tasks_screen
import ./watching_screen

const config = site.Config {}

// This takes a screen's place if there's no such address, or if a query that the screen awaits is
// refused.
view ErrorPage(error: CallError) at else in Layout {
  <Doorway>
    // If a session has just ended, the layout is already offering a sign-in.
    if error.kind is :signed_out and not Server.session_ended {
      <SignInForm/>
    } else {
      <h1>{error.message}</h1>
      <a href="/">"Back to the project"</a>
    }
  </Doorway>
}
