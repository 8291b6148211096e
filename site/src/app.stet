// The page. Each screen is a view with an address. To add one, write it in a file of its own and
// import that file here.
import calls { CallError }
import site
import widgets/dialog
import ../../src/stops
import ../../src/stretches
import ../../src/trips
import ../../src/van
import ./layout { Layout }
import ./account_screen
import ./depot_screen
import ./ledger_screen
import ./people_screen
import ./promise_screen
import ./standing_screen
import ./reset_screens
import ./sign_in { SignInForm }
import ./stops_screen
import ./trip_form
import ./trips_screen
import ./van_screen

// No screen does what can't be undone until the person has been asked, and has said yes.
claim before Server.van.depart(_) { dialog.confirm returned true }
claim before Server.trips.cancel(_) { dialog.confirm returned true }
claim before Server.stretches.cancel(_) { dialog.confirm returned true }
claim before Server.stops.remove(_) { dialog.confirm returned true }

// No screen saves a trip without first looking for a stop that's typed but not picked.
claim before Server.trips.add(_) { trip_form.check_nothing_typed returned _ }
claim before Server.trips.update(_) { trip_form.check_nothing_typed returned _ }

// The page's settings, which an ordinary app leaves as they are.
const config = site.Config {}

// This takes a screen's place if there's no such address, or if a query that the screen awaits is
// refused.
view ErrorPage(error: CallError) at else in Layout {
  // If a session has just ended, the layout is already offering a sign-in.
  if error.kind is :signed_out and not Server.session_ended {
    <SignInForm/>
  } else {
    <main class="flow narrow">
      <h1>{error.message}</h1>
      <a href="/">"Back to the start"</a>
    </main>
  }
}
