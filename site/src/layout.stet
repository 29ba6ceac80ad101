// What the screens share.
import avatar { Avatar }
import drafts
import icons { Icon }
import router
import widgets/dialog
import widgets/toasts
import ../../src/account
import ./sign_in { SignInAgain }

// Goes around every screen, including the sign-in form.
pub view Layout(children: view()) {
  <title>"Wiper Drawing Deviations"</title>
  if Server.session_ended { <SignInAgain/> }

  // An invisible screen keeps its typing and its scroll position.
  <div class.signed-out={Server.session_ended}>children()</div>

  // The last title wins, and the screen's may be private.
  if Server.session_ended { <title>"Sign in again"</title> }
}

// Goes around the screens that a visitor can see.
pub view Doorway(children: view()) in Layout {
  <main class="flow narrow doorway">children()</main>
}

// Goes around the screens that need an account.
pub view Shell(children: view()) in Layout {
  live me = await Server.account.me()

  // Shows what everyone else has done meanwhile.
  task live { await Server.follow_changes() }

  <div class="shell side">
    <header>
      <a class="brand" href="/"><Icon name={icons.ruler_dimension_line}/>"Wiper Deviations"</a>
      <nav>
        <NavLink section=""><Icon name={icons.clipboard_check}/>"Board"</NavLink>
        <NavLink section="exceptions"><Icon name={icons.files}/>"Exceptions"</NavLink>
        <NavLink section="parts"><Icon name={icons.bolt}/>"Parts"</NavLink>
        <NavLink section="gaps"><Icon name={icons.unfold_horizontal}/>"Gaps"</NavLink>
        <NavLink section="history"><Icon name={icons.history}/>"History"</NavLink>
        if @me.duties.has(:manage_people) {
          <NavLink section="people"><Icon name={icons.users}/>"People"</NavLink>
        }
      </nav>
      <div class="row me">
        <a href="/account" aria-label="Your account">
          <Avatar name={@me.name}/>
          <span class="wide-only">{@me.name}<small class="muted">{@me.role.title}</small></span>
        </a>
        <button
          class="ghost icon"
          aria-label="Sign out"
          title="Sign out"
          on.click={Server.sign_out("/")}
        >
          <Icon name={icons.log_out}/>
        </button>
      </div>
    </header>
    <main class="flow"><drafts.UnsavedDrafts/>children()</main>
  </div>
  <dialog.ConfirmDialog/>
  <toasts.ToastList/>
}

view NavLink(section: Str, children: view()) {
  live is_current = (router.segments().first() else "") == section

  <a
    href={if section.is_empty() { "/" } else { "/{section}" }}
    aria-current={if @is_current { "page" }}
  >
    children()
  </a>
}

// An input and its label. If what's typed is refused, Stet puts the reason after the label, inside
// the div.
pub view Field(label: Str, ...input) {<div><label>{label} <input .../></label></div>}

pub view SizeField(label: Str, ...input) {
  <div>
    <label>
      {label}
      <span class="input">
        <input aria-label={label} autocomplete="off" .../><span class="muted">"mm"</span>
      </span>
    </label>
  </div>
}

// For a form that keeps a draft, which would otherwise be back when the form next opens.
pub view CancelButton(on.cancel) {
  <button
    type="button"
    class="ghost"
    on.click={
      form.reset()
      on.cancel()
    }
  >
    "Cancel"
  </button>
}
