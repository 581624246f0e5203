// What the screens share.
import avatar { Avatar }
import icons { Icon }
import router
import widgets/dialog
import widgets/toasts
import ../../src/account
import ./sign_in { SignInAgain }

// Goes around every screen.
pub view Layout(children: view()) {
  <title>"Shift Book"</title>
  if Server.session_ended { <SignInAgain/> }

  // An invisible screen keeps its typing and its scroll position.
  <div class.signed-out={Server.session_ended}>children()</div>

  // The last title wins, and the screen's may be private.
  if Server.session_ended { <title>"Sign in again"</title> }
}

// Goes around the screens that need no account.
pub view Lobby(children: view()) in Layout {
  <main class="flow narrow">children()</main>
}

// Goes around the screens that need an account.
pub view Shell(children: view()) in Layout {
  live me = await Server.account.me()

  task live { await Server.follow_changes() }

  <div class="shell side">
    <header>
      <a class="brand" href="/"><Icon name={icons.carrot}/>{@me.coop_name}</a>
      <nav>
        <NavLink section="" label="Home" icon={icons.house}/>
        if @me.is_member or @me.is_leader {
          <NavLink section="shifts" label="Shifts" icon={icons.calendar_days}/>
        }
        if @me.is_leader {
          <NavLink section="attendance" label="Attendance" icon={icons.clipboard_check}/>
          <NavLink section="door" label="Door" icon={icons.door_open}/>
        }
        if @me.is_coordinator {
          <NavLink section="members" label="Members" icon={icons.users}/>
          <NavLink section="regulars" label="Regulars" icon={icons.repeat} class="wide-only"/>
          <NavLink section="people" label="Accounts" icon={icons.key_round} class="wide-only"/>
          <NavLink section="settings" label="Settings" icon={icons.settings}/>
        }
      </nav>
      <div class="row">
        <a class="me" href="/account" aria-label="Your account">
          <Avatar name={@me.name}/><span class="wide-only">{@me.name}</span>
        </a>
        <button class="ghost icon end" aria-label="Sign out" on.click={Server.sign_out("/")}>
          <Icon name={icons.log_out}/>
        </button>
      </div>
    </header>
    <main class="flow">children()</main>
  </div>
  <dialog.ConfirmDialog/>
  <toasts.ToastList/>
}

view NavLink(section: Str, label: Str, icon: icons.Drawing, ...a) {
  live is_current = (router.segments().first() else "") == section

  <a
    href={if section.is_empty() { "/" } else { "/{section}" }}
    aria-current={if @is_current { "page" }}
    ...
  >
    <Icon name={icon}/>{label}
  </a>
}

// An input and its label. If what's typed is refused, Stet puts the reason after the label, inside
// the div.
pub view Field(label: Str, ...input) {<div><label>{label} <input .../></label></div>}
