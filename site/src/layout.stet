// What the screens share.
import avatar { Avatar }
import icons { Icon }
import router
import widgets/dialog
import ../../src/account
import ../../src/catalog
import ../../src/clock
import ../../src/departures
import ./alerts { Toasts }
import ./connection { ConnectionWatch }
import ./server_clock { ClockWatch }
import ./sign_in { SignInAgain }
import ./ticket_form { TicketDialog }

// Goes around every screen.
pub view Layout(children: view()) {
  <title>"Soybean Desk"</title>
  if Server.session_ended { <SignInAgain/> }

  // An invisible screen keeps its typing and its scroll position.
  <div class.signed-out={Server.session_ended}>children()</div>

  // The last title wins, and the screen's may be private.
  if Server.session_ended { <title>"Sign in again"</title> }
}

// Goes around the screens that a visitor can see.
pub view EntranceLayout(children: view()) in Layout { <Entrance>children()</Entrance> }

pub view Entrance(children: view()) {
  <main class="flow narrow entrance">
    <hgroup>
      <Icon name={icons.sprout}/>
      <p><strong>"Soybean Desk"</strong></p>
      <p>"Every bid and offer, in your own terms."</p>
    </hgroup>
    children()
  </main>
}

// Goes around the screens that need an account.
pub view Shell(children: view()) in Layout {
  live me = await Server.account.me()
  live desk = await Server.catalog.list()
  live server_time = await Server.clock.now()

  // Each name reads this for itself. It's awaited here so that none is drawn before its badge.
  live _left_behind = await Server.departures.post_ids()

  task live { await Server.follow_changes() }

  <div class="shell">
    <header>
      <a class="brand" href="/"><Icon name={icons.sprout}/>"Soybean Desk"</a>
      <nav>
        <NavLink href="/" section=""><Icon name={icons.arrow_left_right}/>"Board"</NavLink>
        <NavLink href="/mine" section="mine"><Icon name={icons.notebook_pen}/>"My posts"</NavLink>
        <NavLink href="/rates" section="rates"><Icon name={icons.scale}/>"Rates"</NavLink>
        if @me.is_head {
          <NavLink href="/people" section="people"><Icon name={icons.users}/>"People"</NavLink>
        }
      </nav>
      <a class="row account-link" href="/account" aria-label="Your account">
        <Avatar name={@me.name}/>
        <span class="wide-only">{@me.name}</span>
      </a>
    </header>
    <main class="flow">children()</main>
  </div>
  <ClockWatch told={@server_time}/>
  <TicketDialog desk={@desk}/>
  <dialog.ConfirmDialog/>
  <Toasts/>
  <ConnectionWatch/>
}

view NavLink(section: Str, children: view(), ...a) {
  // The sheets for a post and a pair are part of the board.
  live current = match router.segments().first() else "" {
    "posts" | "pairs" => ""
    other => Text(other)
  }

  <a aria-current={if @current == section { "page" }} ...>
    children()
  </a>
}
