// The frames that go around the screens. They can hear a tick on the chart, and read it from the
// address, so like the chart they may save nothing.
import avatar { Avatar }
import icons { Icon }
import router
import widgets/dialog
import widgets/toasts
import widgets/tooltips
import ../../src/account
import ../../src/community
import ./sign_in { SignInAgain }

// Goes around every screen.
pub view Layout(children: view()) {
  claim never uses Server.mutations except [children, SignInAgain]

  <title>"Many Hands"</title>
  if Server.session_ended { <SignInAgain/> }

  // An invisible screen keeps its typing and its scroll position.
  <div class.signed-out={Server.session_ended}>
    children()
    <dialog.ConfirmDialog/>
    <toasts.ToastList/>
    <tooltips.Tooltips/>
  </div>

  // The last title wins, and the screen's may be private.
  if Server.session_ended { <title>"Sign in again"</title> }
}

// Goes around the screens that need no account.
pub view Porch(children: view()) in Layout { <main class="flow narrow">children()</main> }

// Goes around the screens that need one.
pub view Shell(children: view()) in Layout {
  claim never uses Server.mutations except [children]

  live name = await Server.account.my_name()
  live settings = await Server.community.settings()
  live is_planner = await Server.account.is_planner()

  task live { await Server.follow_changes() }

  <div class="shell">
    <header>
      <a class="brand" href="/"><Icon name={icons.sprout}/>{@settings.name}</a>
      <nav>
        <a href="/" aria-current={current_at("")}><Icon name={icons.chart_bar_stacked}/>"Chart"</a>
        <a href="/hours" aria-current={current_at("hours")}><Icon name={icons.clock}/>"My hours"</a>
        <a href="/work" aria-current={current_at("work")}><Icon name={icons.shapes}/>"Work"</a>
        if @is_planner {
          <a href="/people" aria-current={current_at("people")}>
            <Icon name={icons.users}/>
            "People"
          </a>
          <a href="/community" aria-current={current_at("community")}>
            <Icon name={icons.settings}/>
            "Settings"
          </a>
        }
      </nav>
      <div class="row">
        <a class="me" href="/account" aria-label="Your account">
          <Avatar name={@name}/>
          <span class="wide-only">{@name}</span>
        </a>
        <button class="ghost small" on.click={Server.sign_out("/")}>"Sign out"</button>
      </div>
    </header>
    <main class="flow">children()</main>
  </div>
}

fn current_at(segment: Str) -> Literal? {
  if (router.segments().first() else "") == segment { "page" } else { none }
}

// An input and its label. If what's typed is refused, Stet puts the reason after the label, inside
// the div.
pub view Field(label: Str, ...input) {<div><label>{label} <input .../></label></div>}
