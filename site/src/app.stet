// The page. Each screen is a view with an address. To add one, write it in a file of its own and
// import that file here.
import calls { CallError }
import messages { translate }
import router
import site
import ../../src/account
import ./layout { Doorway, Shell }
import ./account_screen
import ./confirm_screen
import ./my_paintings_screen
import ./next_visit_screen
import ./painting_screen
import ./paintings_screen
import ./people_screen
import ./reset_screens
import ./venue_screen
import ./venues_screen
import ./visit_screen
import ./welcome { Welcome }

// The page's settings, which an ordinary app leaves as they are.
const config = site.Config {}

view Home() at "/" in Shell {
  live me = await Server.account.me()

  task go_to_start {
    router.replace(if @me.role is :contact { "/confirm" } else { "/mine" })
  }
}

// This takes a screen's place if there's no such address, or if a query that the screen awaits is
// refused.
view ErrorPage(error: CallError) at else in Doorway {
  // If a session has just ended, the layout is already offering a sign-in.
  if error.kind is :signed_out and not Server.session_ended {
    <Welcome/>
  } else {
    <h1>{error.message}</h1>
    <a href="/">{translate("Go to the start")}</a>
  }
}
