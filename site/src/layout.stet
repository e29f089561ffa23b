// What goes around the screens.
import avatar { Avatar }
import drafts
import icons { Icon }
import router
import widgets/dialog
import widgets/toasts
import widgets/tooltips
import ../../src/account
import ./sign_in { SignInAgain }

// Goes around every screen, including the sign-in form.
pub view Layout(children: view()) {
  <title>"Handicap Appeals"</title>
  if Server.session_ended { <SignInAgain/> }

  // An invisible screen keeps its typing and its scroll position.
  <div class.signed-out={Server.session_ended}>
    children()
    <dialog.ConfirmDialog/>
    <toasts.ToastList/>
    <tooltips.Tooltips/>
  </div>

  // The last title wins, and the screen's may be private.
  if Server.session_ended { <title>"Sign in again"</title> }
}

// Goes around the screens for someone who isn't signed in.
pub view Doorway(children: view()) {
  <div class="doorway">
    <aside>
      <Icon name={icons.sailboat}/>
      <strong>"Handicap Appeals"</strong>
      <p>"The races make the case. The rivals stay out of it."</p>
    </aside>
    <main class="flow narrow">children()</main>
  </div>
}

// Goes around the members' screens.
pub view Shell(children: view()) in Layout {
  live me = await Server.account.me()

  task live { await Server.follow_changes() }

  <div class="shell">
    <header>
      <a class="brand" href="/"><Icon name={icons.sailboat}/>"Handicap Appeals"</a>
      <nav>
        <NavLink section=""><Icon name={icons.compass}/>"Desk"</NavLink>
        <NavLink section="appeals"><Icon name={icons.scale}/>"Appeals"</NavLink>
        <NavLink section="boats"><Icon name={icons.sailboat}/>"Boats"</NavLink>
        <NavLink section="races"><Icon name={icons.flag}/>"Races"</NavLink>
        <NavLink section="club"><Icon name={icons.anchor}/>"Club"</NavLink>
        if @me.is_officer {
          <NavLink section="people"><Icon name={icons.users}/>"People"</NavLink>
        }
      </nav>
      <div class="row">
        <a class="account" href="/account" aria-label="Your account">
          <Avatar name={@me.name}/>
          <span class="wide-only">{@me.name}</span>
        </a>
        <button
          class="ghost icon"
          aria-label="Sign out"
          data-tip="Sign out"
          on.click={Server.sign_out("/")}
        >
          <Icon name={icons.log_out}/>
        </button>
      </div>
    </header>
    <main class="flow">children()<drafts.UnsavedDrafts/></main>
  </div>
}

view NavLink(section: Str, children: view()) {
  live is_current = (router.segments().first() else "") == section

  // A hole in an address can't be empty.
  <a
    href={if section.is_empty() { "/" } else { "/{section}" }}
    aria-current={if @is_current { "page" }}
  >
    children()
  </a>
}

// An input and its label. If what's typed is refused, Stet puts the reason after the label, inside
// the div.
pub view Field(label: Str, ...input) {<div><label>{label} <input .../></label></div>}
