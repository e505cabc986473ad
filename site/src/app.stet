// The page. Each screen is a view with an address. To add one, write it in a file of its own and
// import that file here.
import calls { CallError }
import site
import ./frame { Frame }
import ./account_screen
import ./board_screen
import ./counter_screen
import ./list_screen
import ./lists_screen
import ./offer_screen
import ./people_screen
import ./plan_screen
import ./reservations_screen
import ./reset_screens
import ./stock_screen
import ./ticket_screen
import ./welcome { Welcome }

// A half-typed piece is part of a private list, so it mustn't stay on a shared device.
const config = site.Config { erase_unsent_at_sign_out: true }

// This takes a screen's place if there's no such address, or if a query that the screen awaits is
// refused.
view ErrorPage(error: CallError) at else in Frame {
  // If a session has just ended, the layout is already offering a sign-in.
  if error.kind is :signed_out and not Server.session_ended {
    <Welcome/>
  } else {
    <div class="empty refusal">
      <h1>{error.message}</h1>
      <a class="button" href="/">"Go to the board"</a>
    </div>
  }
}
