// The page. Each screen is a view with an address, in one of the files that are imported here.
import calls { CallError }
import router
import site
import ../../src/account
import ./account_screen
import ./cast_screen
import ./clearance_screen
import ./cut_screen
import ./layout { Layout, Shell }
import ./member_screen
import ./people_screen
import ./release_screen
import ./removals_screen
import ./reset_screens
import ./take_screen
import ./takes_screen
import ./welcome { Welcome }

// The page's settings, which an ordinary app leaves as they are.
const config = site.Config {}

view Home() at "/" in Shell {
  live me = await Server.account.me()

  task open_first_screen {
    router.replace(if @me.is_editor { "/clearance" } else { "/release" })
  }
}

// This takes a screen's place if there's no such address, or if a query that the screen awaits is
// refused.
view ErrorPage(error: CallError) at else in Layout {
  // If a session has just ended, the layout is already offering a sign-in.
  if error.kind is :signed_out and not Server.session_ended {
    <Welcome/>
  } else {
    <div class="stack refusal">
      <h1>{error.message}</h1>
      <a href="/">"Back to the start"</a>
    </div>
  }
}
