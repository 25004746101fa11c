// What the screens share.
import avatar { Avatar }
import icons { Icon }
import router
import widgets/dialog
import widgets/toasts
import ../../src/account
import ./contact { WatchContact }
import ./jar { Jar }
import ./sign_in { SignInAgain }

// Goes around every screen.
pub view Layout(children: view()) {
  <title>"Kettle Roster"</title>
  if Server.session_ended { <SignInAgain/> }

  // An invisible screen keeps its typing and its scroll position. The page is always light, since a
  // dark one can't be read in the sun.
  <div class="light" class.signed-out={Server.session_ended}>children()</div>

  // The last title wins, and the screen's may be private.
  if Server.session_ended { <title>"Sign in again"</title> }
}

// Goes around the screens that need an account, and keeps them up to date.
pub view Shell(children: view()) in Layout {
  live name = await Server.account.my_name()
  live is_organizer = await Server.account.is_staff()
  live section: Text = router.segments().first() else ""

  task live { await Server.follow_changes() }

  <div class="shell">
    <header>
      <a class="brand" href="/"><Icon name={icons.apple}/>"Kettle Roster"</a>
      <nav>
        <a href="/" aria-current={if @section is "" | "kettles" { "page" }}>
          <Icon name={icons.cooking_pot}/>"Kettles"
        </a>
        <a href="/my-day" aria-current={if @section == "my-day" { "page" }}>
          <Icon name={icons.calendar_clock}/>"My day"
        </a>
        <a href="/jars" aria-current={if @section == "jars" { "page" }}>
          <Jar/>"Jars"
        </a>
        if @is_organizer {
          <a href="/organize" aria-current={if @section is "organize" | "people" { "page" }}>
            <Icon name={icons.clipboard_list}/>"Organize"
          </a>
        }
      </nav>
      <div class="row">
        <a class="account" href="/account" aria-label="Your account"><Avatar name={@name}/></a>
      </div>
    </header>
    children()
  </div>
  <WatchContact/>
  <dialog.ConfirmDialog/>
  <toasts.ToastList/>
}

// An input and its label. If what's typed is refused, Stet puts the reason after the label, inside
// the div.
pub view Field(label: Str, ...input) {<div><label>{label} <input .../></label></div>}
