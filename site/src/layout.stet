// What the screens share.
import avatar { Avatar }
import icons { Icon }
import router
import widgets/dialog
import widgets/toasts
import widgets/tooltips
import ../../src/account
import ../../src/posts { Workplace }
import ./sign_in { SignInAgain }

// Goes around every screen, including the sign-in form.
pub view Layout(children: view()) {
  <title>"Messages That Meet a Runner"</title>
  if Server.session_ended { <SignInAgain/> }

  // An invisible screen keeps its typing and its scroll position.
  <div class.signed-out={Server.session_ended}>children()</div>
  <dialog.ConfirmDialog/>
  <toasts.ToastList/>
  <tooltips.Tooltips/>

  // The last title wins, and the screen's may be private.
  if Server.session_ended { <title>"Sign in again"</title> }
}

// Goes around the screens that need an account.
pub view Shell(children: view()) in Layout {
  live me = await Server.account.me()
  live workplaces = await Server.posts.mine()
  live section = router.segments().first() else ""

  // Runners move, and notes are written and read, while a screen is open.
  task live { await Server.follow_changes() }

  <div class="shell">
    <header>
      <a class="brand" href="/"><Icon name={icons.sunrise}/>"Message Desk"</a>
      <nav>
        <a href="/" aria-current={if @section is "" | "runners" { "page" }}>
          <Icon name={icons.footprints}/>"Runners"
        </a>
        <a href="/notes" aria-current={if @section == "notes" { "page" }}>
          <Icon name={icons.mail}/>"My notes"
        </a>
        if @me.role is not :supporter {
          <a href={desk_address(@workplaces)} aria-current={if @section == "desk" { "page" }}>
            <Icon name={icons.megaphone}/>"Desk"
          </a>
        }
        if @me.role is :organizer {
          <a href="/organize" aria-current={if @section == "organize" { "page" }}>
            <Icon name={icons.clipboard_list}/>"Organize"
          </a>
        }
      </nav>
      <div class="row">
        <a class="account-link" href="/account" aria-label="Your account">
          <Avatar name={@me.name}/>
          <span class="wide-only">{@me.name}</span>
        </a>
        <button class="ghost small" on.click={Server.sign_out("/")}>"Sign out"</button>
      </div>
    </header>
    <main class="flow">children()</main>
  </div>
}

// A marshal who has just one post goes straight to it.
fn desk_address(workplaces: [Workplace]) -> Href {
  if workplaces is [only] { "/desk/{only.id}" } else { "/desk" }
}

// Goes around the organizer's screens.
pub view Office(children: view()) in Shell {
  live page = router.segments().get(1) else ""

  <nav class="office-nav" aria-label="Organize">
    <a href="/organize" aria-current={if @page == "" { "page" }}>
      "Race"<span class="wide-only">" and course"</span>
    </a>
    <a href="/organize/runners" aria-current={if @page == "runners" { "page" }}>
      "Start list"
    </a>
    <a href="/organize/people" aria-current={if @page == "people" { "page" }}>
      "People"
    </a>
    <a href="/organize/removals" aria-current={if @page == "removals" { "page" }}>
      "Removals"
    </a>
    <a href="/organize/packs" aria-current={if @page == "packs" { "page" }}>
      "Packs"
    </a>
  </nav>
  children()
}

// Goes around the screens that need no account.
pub view Narrow(children: view()) in Layout { <main class="flow narrow">children()</main> }

// An input and its label. If what's typed is refused, Stet puts the reason after the label, inside
// the div.
pub view Field(label: Str, ...input) {<div><label>{label} <input .../></label></div>}

// The buttons at the foot of a form in a dialog.
pub view SaveOrCancel(save: Str = "Save", is_ready: Bool = true, on.cancel) {
  <footer>
    <button class="primary" disabled={not is_ready}>{save}</button>
    <button type="button" on.click={on.cancel()}>"Cancel"</button>
  </footer>
}
