// The page. Each screen is a view with an address. To add one, write it in a file of its own and
// import that file here.
import calls { CallError }
import messages { translate }
import site
import ./layout { Layout }
import ./account_screen
import ./calendar_screen
import ./home_screen
import ./household_screen
import ./notices_screen
import ./observance_editor
import ./observance_screen
import ./observances_screen
import ./people_screen
import ./remembrance_editor
import ./remembrances_screen
import ./reset_screens
import ./sign_in { Welcome }
import ./year_editor
import ./years_screen

// A draft can hold a remembrance day, so it mustn't be left on a shared device.
const config = site.Config { erase_unsent_at_sign_out: true }

// This takes a screen's place if there's no such address, or if a query that the screen awaits is
// refused.
view ErrorPage(error: CallError) at else in Layout {
  // If a session has just ended, the layout is already offering a sign-in.
  if error.kind is :signed_out and not Server.session_ended {
    <main class="flow narrow welcome"><Welcome/></main>
  } else {
    <div class="stack refused">
      <h1>{error.message}</h1>
      <a href="/">{translate("Back to the start")}</a>
    </div>
  }
}
