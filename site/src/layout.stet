// The frame that the screens share.
import avatar { Avatar }
import icons { Icon }
import router
import widgets/dialog
import widgets/menus
import widgets/toasts
import widgets/tooltips
import ../../src/account
import ../../src/video
import ./sign_in { SignInAgain }
import ./video_form { VideoDialog }

// Goes around every screen.
pub view Layout(children: view()) {
  <title>"Releases Along the Cut"</title>
  if Server.session_ended { <SignInAgain/> }

  // An invisible screen keeps its typing and its scroll position.
  <div class.signed-out={Server.session_ended}>children()</div>

  // The last title wins, and the screen's may be private.
  if Server.session_ended { <title>"Sign in again"</title> }
}

// Goes around the screens that a visitor can see.
pub view Lobby(children: view()) in Layout {
  <main class="flow narrow">children()</main>
}

// Goes around the screens that need an account.
pub view Shell(children: view()) in Layout {
  live me = await Server.account.me()
  live details = await Server.video.details()
  var is_editing = false

  // Shows what other people change while the screen is open.
  task live { await Server.follow_changes() }

  <div class="shell">
    <header>
      <a class="brand" href="/">
        <Icon name={icons.clapperboard}/>
        <span><strong>{@details.title}</strong><small>"Releases Along the Cut"</small></span>
      </a>
      if @me.is_editor {
        <nav>
          <NavLink to="clearance"><Icon name={icons.shield_check}/>"Clearance"</NavLink>
          <NavLink to="cut"><Icon name={icons.scissors}/>"Cut"</NavLink>
          <NavLink to="takes"><Icon name={icons.film}/>"Takes"</NavLink>
          <NavLink to="cast"><Icon name={icons.users}/>"Cast"</NavLink>
          <NavLink to="removals"><Icon name={icons.eraser}/>"Removals"</NavLink>
          <NavLink to="release"><Icon name={icons.signature}/>"My release"</NavLink>
        </nav>
      }
      <div class="row end">
        if @me.is_editor {
          <button
            class="ghost icon"
            aria-label="Video settings"
            data-tip="Title and frame rate"
            on.click={@is_editing = true}
          >
            <Icon name={icons.settings}/>
          </button>
        }
        <menus.Menu class="ghost" aria-label="Your account">
          view label() {
            <Avatar name={@me.name}/><span class="wide-only">{@me.name}</span>
          }
          <menus.MenuLink href="/account">"Password"</menus.MenuLink>
          if @me.is_editor {
            <menus.MenuLink href="/people">"Accounts and roles"</menus.MenuLink>
          }
          <menus.MenuItem on.click={Server.sign_out("/")}>"Sign out"</menus.MenuItem>
        </menus.Menu>
      </div>
    </header>
    <main class="flow">children()</main>
  </div>
  if @is_editing {
    <VideoDialog details={@details} on.close={@is_editing = false}/>
  }
  <dialog.ConfirmDialog/>
  <toasts.ToastList/>
  <tooltips.Tooltips/>
}

view NavLink(to: Str, children: view()) {
  <a href="/{to}" aria-current={if router.segments().first() == to { "page" }}>
    children()
  </a>
}
