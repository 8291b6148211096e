// What the screens share.
import avatar { Avatar }
import icons { Icon }
import router
import widgets/dialog
import widgets/menus
import widgets/toasts
import ../../src/account { Me }
import ./sign_in { SignInAgain }
import ./stray_taps

// Goes around every screen, including the sign-in form.
pub view Layout(children: view()) {
  <title>"Before the Van Leaves"</title>
  if Server.session_ended { <SignInAgain/> }

  // An invisible screen keeps its typing and its scroll position.
  <div class.signed-out={Server.session_ended}>children()</div>

  // The last title wins, and the screen's may be private.
  if Server.session_ended { <title>"Sign in again"</title> }
}

// Goes around the screens that a visitor can use.
pub view Doorway(children: view()) in Layout {
  <main class="flow narrow">children()</main>
}

// Goes around the screens that need an account.
pub view Shell(children: view()) in Layout {
  live me = await Server.account.me()

  task live { await Server.follow_changes() }

  <div class="shell" on.mount={stray_taps.watch()}>
    <header>
      <a class="brand" href="/"><Icon name={icons.bus}/>"Before the Van Leaves"</a>
      <nav>
        <a href="/depot" aria-current={current("depot")}><Icon name={icons.warehouse}/>"Depot"</a>
        <a href="/van" aria-current={current("van")}><Icon name={icons.route}/>"Van"</a>
        <a href="/trips" aria-current={current("trips")}>
          <Icon name={icons.calendar_days}/>"Trips"
        </a>
        <a href="/stops" aria-current={current("stops")}><Icon name={icons.map_pin}/>"Stops"</a>
        <a href="/promises" aria-current={current("promises")}>
          <Icon name={icons.book_open}/>"Promises"
        </a>
        <a href="/standing" aria-current={current("standing")}>
          <Icon name={icons.repeat}/>"Standing"
        </a>
      </nav>
      <div class="row"><AccountMenu me={@me}/></div>
    </header>
    <main class="flow">children()</main>
  </div>
  <dialog.ConfirmDialog/>
  <toasts.ToastList/>
}

live section = router.segments().first() else ""

fn current(name: Str) -> Literal? {
  if @section == name { "page" } else { none }
}

view AccountMenu(me: Me) {
  <menus.Menu class="ghost" aria-label="Account menu">
    view label() {
      <Avatar name={me.name}/>
      <span class="wide-only">{me.name}</span>
    }
    <menus.MenuLink href="/account">"Your account"</menus.MenuLink>
    if me.duties.has(:planning) { <menus.MenuLink href="/people">"People"</menus.MenuLink> }
    <menus.MenuItem on.click={Server.sign_out("/")}>"Sign out"</menus.MenuItem>
  </menus.Menu>
}

// Each person starts where their work is.
view Home() at "/" in Shell {
  live me = await Server.account.me()

  task go_on {
    router.replace(if @me.role is :driver { "/van" } else { "/depot" })
  }
}

// An input and its label. If what's typed is refused, Stet puts the reason after the label, inside
// the div.
pub view Field(label: Str, ...input) {<div><label>{label} <input .../></label></div>}
