// The page. Each screen is a view with an address.
import calls { CallError }
import site
import ./layout { Porch }
import ./account_screen
import ./day_screen
import ./patterns_screen
import ./people_screen
import ./reset_screens
import ./rounds_screen
import ./sheet_screen
import ./sign_in { FrontDoor }
import ./tables_screen

// The page keeps all of Stet's default settings.
const config = site.Config {}

// This takes a screen's place if there's no such address, or if a query that the screen awaits is
// refused.
view ErrorPage(error: CallError) at else in Porch {
  // If a session has just ended, the layout is already offering a sign-in.
  if error.kind is :signed_out and not Server.session_ended {
    <FrontDoor/>
  } else {
    <h1>{error.message}</h1>
    <a href="/">"Go to the first screen"</a>
  }
}
