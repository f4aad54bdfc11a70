// The page. Each screen is a view with an address. Each is in a file that's imported here.
import calls { CallError }
import site
import ./frame { Frame }
import ./account_screen
import ./course_screen
import ./dog_report_screen
import ./dogs_screen
import ./home_screen
import ./joining
import ./people_screen
import ./plan_screens
import ./reset_screens
import ./session_screen
import ./welcome { Welcome }

// The page's settings, which an ordinary app leaves as they are.
const config = site.Config {}

// This takes a screen's place if there's no such address, or if a query that the screen awaits is
// refused.
view ErrorPage(error: CallError) at else in Frame {
  // If a session has just ended, the layout is already offering a sign-in.
  if error.kind is :signed_out and not Server.session_ended {
    <Welcome/>
  } else {
    <main class="flow narrow">
      <h1>{error.message}</h1>
      <a href="/">"Back to the start"</a>
    </main>
  }
}
