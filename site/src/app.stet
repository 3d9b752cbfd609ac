// The page. Each screen is a view with an address, in one of the files that's imported here.
import calls { CallError }
import site
import ./account_screen
import ./bag_screen
import ./counter_screen
import ./layout { Doorway, Layout }
import ./order_screens
import ./people_screen
import ./pickups_screen
import ./products_screen
import ./reset_screens
import ./sales_screen
import ./shop_screen
import ./sign_in { SignInForm }
import ./stadium_screen
import ./stand_screen
import ./stock_screen
import ./till_screen

const config = site.Config {}

// This takes a screen's place if there's no such address, or if a query that the screen awaits is
// refused.
view ErrorPage(error: CallError) at else in Layout {
  // If a session has just ended, the layout is already offering a sign-in.
  if error.kind is :signed_out and not Server.session_ended {
    <Doorway><SignInForm/></Doorway>
  } else {
    <div class="problem stack">
      <h1>{error.message}</h1>
      <a href="/">"Go to the shop"</a>
    </div>
  }
}
