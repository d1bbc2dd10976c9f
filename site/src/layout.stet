// What the screens share.
import avatar { Avatar }
import drafts
import icons { Icon }
import locale
import messages
import router
import widgets/dialog
import widgets/toasts
import widgets/tooltips
import ../../src/account
import ./sign_in { SignInAgain }

// Goes around every screen, including the sign-in form.
pub view Layout(children: view()) {
  <title>{say(:app_name)}</title>
  if Server.session_ended { <SignInAgain/> }

  // An invisible screen keeps its typing and its scroll position.
  <div class.signed-out={Server.session_ended}>
    <div class="left-drafts"><drafts.UnsavedDrafts/></div>children()
  </div>
  <dialog.ConfirmDialog/>
  <toasts.ToastList/>
  <tooltips.Tooltips/>

  // The last title wins, and the screen's may be private.
  if Server.session_ended { <title>{say(:sign_in_again)}</title> }
}

// Goes around the small screens that come before signing in.
pub view Doorway(children: view()) in Layout { <main class="flow narrow doorway">children()</main> }

// Goes around the screens that need an account.
pub view Shell(children: view()) in Layout {
  live me = await Server.account.me()

  task live { await Server.follow_changes() }

  <div class="shell side">
    <header class="dark board">
      <a class="brand" href="/"><Icon name={icons.rotate_ccw}/>{say(:app_name)}</a>
      <nav>
        <NavLink section="" href="/"><Icon name={icons.presentation}/>{say(:plan)}</NavLink>
        <NavLink section="ideas" href="/ideas"><Icon name={icons.waypoints}/>{say(:ideas)}</NavLink>
        <NavLink section="attendance" href="/attendance">
          <Icon name={icons.calendar_check}/>{say(:attendance)}
        </NavLink>
        if @me.role is :organizer {
          <NavLink section="order" href="/order">
            <Icon name={icons.list_ordered}/>{say(:order)}
          </NavLink>
          <NavLink section="weeks" href="/weeks">
            <Icon name={icons.calendar_days}/>{say(:weeks)}
          </NavLink>
          <NavLink section="people" href="/people">
            <Icon name={icons.users}/>{say(:people)}
          </NavLink>
        }
      </nav>
      <div class="row account-links">
        <a href="/account" aria-label={say(:account)}>
          <Avatar name={@me.name}/>
          <span class="wide-only">{@me.name}</span>
        </a>
        <button
          class="ghost icon end"
          aria-label={say(:sign_out)}
          data-tip={say(:sign_out)}
          on.click={Server.sign_out("/")}
        >
          <Icon name={icons.log_out}/>
        </button>
      </div>
    </header>
    children()
  </div>
}

// `section` is the first part of the paths that this link stands for.
view NavLink(section: Str, children: view(), ...a) {
  live is_current = (router.segments().first() else "") == section

  <a aria-current={if @is_current { "page" }} ...>
    children()
  </a>
}

// Each language is named in its own words, so that someone who needs it can read it.
pub view LanguageLink() {
  <span class="language">
    <Icon name={icons.languages}/>
    if locale.language().starts_with("es") {
      <a href="?lang=en" lang="en">"English"</a>
    } else {
      <a href="?lang=es" lang="es">"Español"</a>
    }
  </span>
}

// An input and its label. If what's typed is refused, Stet puts the reason after the label, inside
// the div.
pub view Field(label: Str, ...input) {<div><label>{label} <input .../></label></div>}

table Say       | text: Literal? {
  app_name      | `What Needs a Recap`
  sign_in_again | `Sign in again`
  plan          | `Plan`
  ideas         | `Ideas`
  attendance    | `Attendance`
  order         | `Order`
  weeks         | `Weeks`
  people        | `People`
  account       | `Your account`
  sign_out      | `Sign out`
}

Say is translated
