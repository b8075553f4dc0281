// The page. Each screen is a view with an address, in one of the files that are imported here.
import calls { CallError }
import widgets/dialog
import ../../src/candidates
import ../../src/results
import ./asking
import ./layout { Entrance, Layout }
import ./account_screen
import ./activity_screen
import ./candidates_screen
import ./check_screen
import ./checklist_screen
import ./history_screen
import ./home_screen
import ./people_screen
import ./reset_screens
import ./setup_screen
import ./sign_in { SignInForm }

// No screen has a way round Pass's question.
claim before Server.results.record(outcome: outcome) {
  outcome is :failure or asking.agrees returned true
}

// A candidate can't be taken back, so one that would reopen nothing is never entered by a slip.
claim before Server.candidates.enter(previous: previous, changed: changed, narrowed: narrowed) {
  previous == 0 or not changed.is_empty() or not narrowed.is_empty() or dialog.confirm returned true
}

// This takes a screen's place if there's no such address, or if a query that the screen awaits is
// refused.
view ErrorPage(error: CallError) at else in Layout {
  // If a session has just ended, the layout is already offering a sign-in.
  if error.kind is :signed_out and not Server.session_ended {
    <Entrance><SignInForm/></Entrance>
  } else {
    <div class="card stack refusal">
      <h1>{error.message}</h1>
      <a href="/">"Go to your releases"</a>
    </div>
  }
}
