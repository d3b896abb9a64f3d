// The frames around the screens.
import avatar { Avatar }
import icons { Icon }
import router
import widgets/dialog
import widgets/menus
import widgets/toasts
import widgets/tooltips
import ../../src/account { Me }
import ./sign_in { SignInAgain }

// Goes around every screen.
pub view Layout(children: view()) {
  <title>"Who Collects Today"</title>
  if Server.session_ended { <SignInAgain/> }

  // An invisible screen keeps its typing and its scroll position.
  <div class.signed-out={Server.session_ended}>
    children()
    <dialog.ConfirmDialog/>
    <toasts.ToastList/>
    <tooltips.Tooltips/>
  </div>

  // The last title wins, and the screen's may be private.
  if Server.session_ended { <title>"Sign in again"</title> }
}

// Goes around the screens that need no account.
pub view Plain(children: view()) in Layout { <main class="flow narrow frameless">children()</main> }

// Goes around the screens that need an account.
pub view Shell(children: view()) in Layout {
  live me = await Server.account.me()

  task live { await Server.follow_changes() }

  <div class="shell">
    <header>
      <a class="brand" href="/">
        <span class="logo"><Icon name={icons.backpack}/></span>
        {@me.school else "Who Collects Today"}
      </a>
      // A teacher has just the one screen.
      if @me.works_in_office or @me.is_guardian { <Navigation me={@me}/> }
      <div class="row"><AccountMenu name={@me.name}/></div>
    </header>
    <main class="flow">
      if @me.works_in_office and @me.school is none and not is_at("school") and not is_at("gate") {
        <p class="alert warning">
          <span>
            "Until the school has a time zone, the gate is closed, and calendars go by UTC. "
            <a href="/school">"Set up the school"</a>
          </span>
        </p>
      }
      children()
    </main>
  </div>
}

fn is_at(section: Str) -> Bool { router.segments().first() == section }

view Navigation(me: Me) {
  <nav>
    if me.works_at_gate {
      <NavLink section="gate"><Icon name={icons.door_open}/>"Gate"</NavLink>
    }
    if me.works_in_office {
      <NavLink section="children"><Icon name={icons.users}/>"Children"</NavLink>
      <NavLink section="households"><Icon name={icons.house}/>"Households"</NavLink>
      <NavLink section="log"><Icon name={icons.scroll_text}/>"Log"</NavLink>
      <NavLink section="school"><Icon name={icons.school}/>"School"</NavLink>
    }
    if me.is_guardian {
      <NavLink section="family"><Icon name={icons.calendar_days}/>"Family"</NavLink>
      <NavLink section="helpers"><Icon name={icons.heart_handshake}/>"Helpers"</NavLink>
    }
  </nav>
}

view NavLink(section: Str, children: view()) {
  <a href="/{section}" aria-current={if is_at(section) { "page" }}>
    children()
  </a>
}

view AccountMenu(name: Str) {
  <menus.Menu class="ghost" aria-label="Account: {name}">
    view label() {
      <Avatar name={name}/><span class="wide-only">{name}</span>
    }
    <menus.MenuLink href="/account">"Your account"</menus.MenuLink>
    <menus.MenuItem on.click={Server.sign_out("/")}>"Sign out"</menus.MenuItem>
  </menus.Menu>
}
