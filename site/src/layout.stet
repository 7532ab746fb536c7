// What the screens share.
import avatar { Avatar }
import icons { Icon }
import router
import widgets/dialog
import widgets/toasts
import ../../src/account
import ./sign_in { SignInAgain }

// Goes around every screen.
pub view Layout(children: view()) {
  <title>"Save Some for the Overlap"</title>
  if Server.session_ended { <SignInAgain/> }

  // An invisible screen keeps its typing and its scroll position.
  <div class.signed-out={Server.session_ended}>children()</div>

  // The last title wins, and the screen's may be private.
  if Server.session_ended { <title>"Sign in again"</title> }
}

// Goes around the screens that a visitor can see.
pub view Lobby(children: view()) in Layout { <Welcome>children()</Welcome> }

pub view Welcome(children: view()) {
  <div class="lobby">
    <div class="stack">
      <svg class="mark" viewBox="0 0 96 60" aria-hidden="true">
        <circle cx="30" cy="30" r="30" fill="var(--locked)"/>
        <circle cx="66" cy="30" r="30" fill="var(--free)"/>
        <path d="M48 6a30 30 0 0 1 0 48a30 30 0 0 1 0-48" fill="var(--held)"/>
      </svg>
      <p class="app-name">"Save Some for the Overlap"</p>
      <p class="muted">
        "The lab's bottle register. It holds back enough of each old batch to compare it with its replacement."
      </p>
    </div>
    <main class="stack">children()</main>
  </div>
}

// Goes around the screens that need an account.
pub view Shell(children: view()) in Layout {
  live name = await Server.account.my_name()
  live is_steward = await Server.account.is_steward()
  live section = router.segments().first() else ""

  // Shows what the rest of the lab does meanwhile.
  task live { await Server.follow_changes() }

  <div class="shell">
    <header>
      <a class="brand" href="/"><Icon name={icons.blend}/>"Overlap"</a>
      <nav>
        <a href="/" aria-current={if @section is "" | "materials" { "page" }}>
          <Icon name={icons.flask_conical}/>"Shelf"
        </a>
        <a href="/comparisons" aria-current={if @section == "comparisons" { "page" }}>
          <Icon name={icons.calendar_clock}/>"Comparisons"
        </a>
        <a href="/log" aria-current={if @section == "log" { "page" }}>
          <Icon name={icons.scroll_text}/>"Log"
        </a>
        if @is_steward {
          <a href="/people" aria-current={if @section == "people" { "page" }}>
            <Icon name={icons.users}/>"People"
          </a>
        }
      </nav>
      <div class="row">
        <a class="account" href="/account" aria-label="Your account">
          <Avatar name={@name}/>
          <span class="wide-only">{@name}</span>
        </a>
        <button class="ghost small" on.click={Server.sign_out("/")}>"Sign out"</button>
      </div>
    </header>
    <main class="flow">children()</main>
  </div>
  <dialog.ConfirmDialog/>
  <toasts.ToastList/>
}

// An input and its label. If what's typed is refused, Stet puts the reason after the label, inside
// the div.
pub view Field(label: Str, ...input) {<div><label>{label} <input .../></label></div>}
