// The page. Each screen is a view with an address.
import calls { CallError }
import site
import ./layout { Entrance, Layout }
import ./account_screen
import ./board_screen
import ./my_posts_screen
import ./pair_sheet
import ./people_screen
import ./post_sheet
import ./rates_screen
import ./reset_screens
import ./sign_in { SignInForm }

const config = site.Config {}

// A device's date and time may be hours out, so nothing on the page may go by them.
claim never uses Clock.now

// This takes a screen's place if there's no such address, or if a query that the screen awaits is
// refused.
view ErrorPage(error: CallError) at else in Layout {
  <Entrance>
    // If a session has just ended, the layout is already offering a sign-in.
    if error.kind is :signed_out and not Server.session_ended {
      <SignInForm/>
    } else {
      <div class="card stack sign-in">
        <h1>{error.message}</h1>
        <a href="/">"Go to the board"</a>
      </div>
    }
  </Entrance>
}
