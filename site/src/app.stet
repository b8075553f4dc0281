// The page. Each screen is a view with an address, in one of the files that are imported here.
import calls { CallError }
import ./layout { Entrance, Layout }
import ./account_screen
import ./activity_screen
import ./candidates_screen
import ./check_screen
import ./checklist_screen
import ./history_screen
import ./home_screen
import ./people_screen
import ./reset_screens
import ./setup_screen
import ./sign_in { SignInForm }

// This takes a screen's place if there's no such address, or if a query that the screen awaits is
// refused.
view ErrorPage(error: CallError) at else in Layout {
  // If a session has just ended, the layout is already offering a sign-in.
  if error.kind is :signed_out and not Server.session_ended {
    <Entrance><SignInForm/></Entrance>
  } else {
    <div class="card stack refusal">
      <h1>{error.message}</h1>
      <a href="/">"Go to your releases"</a>
    </div>
  }
}
