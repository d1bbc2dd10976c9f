// The page. Each screen is a view with an address. Each has a file of its own, which is imported
// here.
import calls { CallError }
import messages
import site
import ../../src/account
import ./layout { Layout }
import ./account_screen
import ./plan_screen
import ./attendance_screen
import ./ideas_screen
import ./order_screen
import ./people_screen
import ./reset_screens
import ./talk_editor
import ./talk_screen
import ./weeks_screen
import ./welcome { Welcome }

const config = site.Config {}

// This takes a screen's place if there's no such address, or if a query that the screen awaits is
// refused.
view ErrorPage(error: CallError) at else in Layout {
  // If a session has just ended, the layout is already offering a sign-in.
  if error.kind is :signed_out and not Server.session_ended {
    <Welcome/>
  } else {
    <Refusal message={error.message}/>
  }
}

view Refusal(message: Str) {
  live me = Server.account.me()

  <main class="flow narrow doorway">
    <h1>{message}</h1>
    if @me?.role is some(:waiting) {
      <p class="muted">{say(:waiting)}</p>
    } else {
      <div><a class="button primary" href="/">{say(:go_to_plan)}</a></div>
    }
  </main>
}

table Say    | text: Literal? {
  go_to_plan | `Go to the plan`
  waiting    | `Tell them that you’ve joined. The plan will open here as soon as they do.`
}

Say is translated
