// What the screens share.
import avatar { Avatar }
import icons { Icon }
import router
import widgets/dialog
import widgets/toasts
import widgets/tooltips
import ../../src/account
import ./sign_in { SignInAgain }

// Goes around every screen.
pub view Layout(children: view()) {
  <title>"Block Party"</title>
  if Server.session_ended { <SignInAgain/> }

  // An invisible screen keeps its typing and its scroll position.
  <div class.signed-out={Server.session_ended}>children()</div>

  // The last title wins, and the screen's may be private.
  if Server.session_ended { <title>"Sign in again"</title> }
}

// Goes around the screens that need no account.
pub view Plain(children: view()) in Layout {
  <main class="flow narrow">
    <Brand/>
    children()
  </main>
}

// Goes around the screens that need an account.
pub view Shell(children: view()) in Layout {
  live me = await Server.account.me()

  task live { await Server.follow_changes() }

  <div class="shell">
    <header>
      <Brand/>
      if @me.role is :engineer { <EngineerLinks/> }
      <div class="row end">
        <a class="account-link" href="/account" aria-label="Your account">
          <Avatar name={@me.name}/>
          <span class="wide-only">{@me.name}</span>
        </a>
        <button class="ghost" on.click={Server.sign_out("/")}>"Sign out"</button>
      </div>
    </header>
    <main class="flow">children()</main>
  </div>
  <dialog.ConfirmDialog/>
  <toasts.ToastList/>
  <tooltips.Tooltips/>
}

view EngineerLinks() {
  <nav>
    <Link section="desk"><Icon name={icons.inbox}/>"Desk"</Link>
    <Link section="routes"><Icon name={icons.route}/>"Routes"</Link>
    <Link section="history"><Icon name={icons.history}/>"History"</Link>
    <Link section="requests"><Icon name={icons.send}/>"Ask"</Link>
    <Link section="people"><Icon name={icons.users}/>"People"</Link>
  </nav>
}

view Link(section: Str, children: view()) {
  <a href="/{section}" aria-current={if router.segments().first() == section { "page" }}>
    children()
  </a>
}

pub view Brand() {
  <a class="brand" href="/">
    <span class="logo" aria-hidden="true"><i></i><i></i><i></i><i></i></span>
    "Block Party"
  </a>
}

// An input and its label. If what's typed is refused, Stet puts the reason after the label, inside
// the div.
pub view Field(label: Str, ...input) {<div><label>{label} <input .../></label></div>}

// With type="email", a browser would refuse or respell an address outside ASCII.
pub view EmailField(label: Str, ...input) {
  <Field
    label={label}
    name="email"
    inputmode="email"
    autocapitalize="none"
    spellcheck="false"
    required
    ...
  />
}
