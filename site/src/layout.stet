// The frames that go around the screens.
import avatar { Avatar }
import icons { Icon }
import router
import widgets/dialog
import widgets/toasts
import widgets/tooltips
import ../../src/account
import ./sign_in { SignInAgain }

// Goes around every screen, including those for a visitor.
pub view Layout(children: view()) {
  <title>"A Call From a Friend"</title>
  if Server.session_ended { <SignInAgain/> }

  // An invisible screen keeps its typing and its scroll position.
  <div class.signed-out={Server.session_ended}>
    children()
    <dialog.ConfirmDialog/>
    <toasts.ToastList/>
    <tooltips.Tooltips/>
  </div>

  // The last title wins, and the screen's may be private.
  if Server.session_ended { <title>"Sign in again"</title> }
}

// Goes around the screens that need no account.
pub view Porch(children: view()) in Layout { <Doorway>children()</Doorway> }

// The error page draws this itself, since it takes the place of any inner layout.
pub view Doorway(children: view()) {
  <main class="porch">
    <div class="pitch">
      <Icon name={icons.phone_call}/>
      <p class="name">"A Call From a Friend"</p>
      <p>"A reminder is easy to ignore. A call from someone you know isn't."</p>
    </div>
    <div class="stack">children()</div>
  </main>
}

// Goes around the screens for someone who has signed in.
pub view Shell(children: view()) in Layout {
  live me = await Server.account.me()

  // This shows what everyone else has done meanwhile.
  task live { await Server.follow_changes() }

  <div class="shell side">
    <header>
      <a class="brand" href="/"><Icon name={icons.phone_call}/>"A Call From a Friend"</a>
      <nav>
        <NavLink to="/"><Icon name={icons.house}/>"Overview"</NavLink>
        if @me.is_secretary {
          <NavLink to="/suggestions"><Icon name={icons.handshake}/>"Suggestions"</NavLink>
          <NavLink to="/welcome"><Icon name={icons.hand_heart}/>"Welcome"</NavLink>
          <NavLink to="/members"><Icon name={icons.book_user}/>"Members"</NavLink>
          <NavLink to="/volunteers"><Icon name={icons.users}/>"Volunteers"</NavLink>
        }
        <NavLink to="/calls"><Icon name={icons.phone}/>"My calls"</NavLink>
        <NavLink to="/who-i-know"><Icon name={icons.list_checks}/>"Who I know"</NavLink>
      </nav>
      <a class="row me" href="/account" aria-label="Your account">
        <Avatar name={@me.name}/>
        <span class="wide-only">{@me.name}</span>
      </a>
    </header>
    <main class="flow">children()</main>
  </div>
}

view NavLink(to: Href, children: view()) {
  live section = router.segments().first() else ""

  <a href={to} aria-current={if "{to}" == "/{@section}" { "page" }}>
    children()
  </a>
}

// An input and its label. If what's typed is refused, Stet puts the reason after the label, inside
// the div.
pub view Field(label: Str, hint: Str = "", ...input) {
  <div>
    <label>
      {label}
      <input .../>
    </label>
    if not hint.is_empty() { <small class="muted">{hint}</small> }
  </div>
}
