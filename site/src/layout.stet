// What the screens share.
import avatar { Avatar }
import icons { Icon }
import router
import widgets/dialog
import widgets/toasts
import ../../src/account
import ../../src/catalog
import ./sign_in { SignInAgain }
import ./ticket_form { TicketDialog }

// Goes around every screen.
pub view Layout(children: view()) {
  <title>"Soybean Desk"</title>
  if Server.session_ended { <SignInAgain/> }

  // An invisible screen keeps its typing and its scroll position.
  <div class.signed-out={Server.session_ended}>children()</div>

  // The last title wins, and the screen's may be private.
  if Server.session_ended { <title>"Sign in again"</title> }
}

// Goes around the screens that a visitor can see.
pub view Entrance(children: view()) in Layout {
  <main class="flow narrow entrance">
    <hgroup>
      <Icon name={icons.sprout}/>
      <p><strong>"Soybean Desk"</strong></p>
      <p>"Every bid and offer, in your own terms."</p>
    </hgroup>
    children()
  </main>
}

// Goes around the screens that need an account.
pub view Shell(children: view()) in Layout {
  live me = await Server.account.me()
  live desk = await Server.catalog.list()

  task live { await Server.follow_changes() }

  <div class="shell">
    <header>
      <a class="brand" href="/"><Icon name={icons.sprout}/>"Soybean Desk"</a>
      <nav>
        <NavLink href="/" section=""><Icon name={icons.arrow_left_right}/>"Board"</NavLink>
        <NavLink href="/rates" section="rates"><Icon name={icons.scale}/>"Rates"</NavLink>
        if @me.is_head {
          <NavLink href="/people" section="people"><Icon name={icons.users}/>"People"</NavLink>
        }
      </nav>
      <a class="row account-link" href="/account" aria-label="Your account">
        <Avatar name={@me.name}/>
        <span class="wide-only">{@me.name}</span>
      </a>
    </header>
    <main class="flow">children()</main>
  </div>
  <TicketDialog desk={@desk}/>
  <dialog.ConfirmDialog/>
  <toasts.ToastList/>
}

// The link is the current one while the address begins with `section`.
view NavLink(section: Str, children: view(), ...a) {
  <a aria-current={if (router.segments().first() else "") == section { "page" }} ...>
    children()
  </a>
}
