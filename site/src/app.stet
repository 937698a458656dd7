// The page. Each screen is a view with an address, and is only served because its file is imported
// here.
import calls { CallError }
import site
import ./layout { Layout }
import ./account_screen
import ./check_screen
import ./conflicts_screen
import ./exceptions_screen
import ./people_screen
import ./proposals_screen
import ./reset_screens
import ./review_screen
import ./rules_screen
import ./welcome { Welcome }

// So that a draft can't leak that way, the page's own code stores nothing on the device, and makes
// no request but its calls to the server. test/private_draft.py reads what those calls send.
claim never uses Storage
claim never uses network except [Server]

// Signing out clears the draft in every tab without asking, so it's only for views that say so.
claim never uses Server.sign_out except [layout.AccountMenu, reset_screens.SignOutFirst]

// The page uses Stet's default settings.
const config = site.Config {}

// This takes a screen's place if there's no such address, or if a query that the screen awaits is
// refused.
view ErrorPage(error: CallError) at else in Layout {
  // If a session has just ended, the layout is already offering a sign-in.
  if error.kind is :signed_out and not Server.session_ended {
    <Welcome/>
  } else {
    <main class="flow narrow">
      <h1>{error.message}</h1>
      <a href="/">"Back to The House Word List"</a>
    </main>
  }
}
