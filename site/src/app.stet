// The page. Each screen is a view with an address. Each has a file of its own, which is imported
// here.
import calls { CallError }
import messages
import site
import ./layout { Layout }
import ./account_screen
import ./plan_screen
import ./attendance_screen
import ./ideas_screen
import ./order_screen
import ./people_screen
import ./reset_screens
import ./talk_editor
import ./talk_screen
import ./weeks_screen
import ./welcome { Welcome }

const config = site.Config {}

// This takes a screen's place if there's no such address, or if a query that the screen awaits is
// refused.
view ErrorPage(error: CallError) at else in Layout {
  // If a session has just ended, the layout is already offering a sign-in.
  if error.kind is :signed_out and not Server.session_ended {
    <Welcome/>
  } else {
    <main class="flow narrow doorway">
      <h1>{error.message}</h1>
      <div class="row">
        <a class="button primary" href="/">{say(:go_to_plan)}</a>
        if error.kind is :forbidden {
          <button on.click={Server.sign_out("/")}>{say(:sign_out)}</button>
        }
      </div>
    </main>
  }
}

table Say    | text: Literal? {
  go_to_plan | `Go to the plan`
  sign_out   | `Sign out`
}

Say is translated
