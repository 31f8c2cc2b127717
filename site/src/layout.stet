// What the screens share.
import avatar { Avatar }
import drafts
import icons { Icon }
import router
import widgets/dialog
import widgets/menus
import widgets/toasts
import ../../share/period { Period }
import ../../src/account
import ./sign_in { SignInAgain }

// Goes around every screen.
pub view Layout(children: view()) {
  <title>"What the Failures Share"</title>
  if Server.session_ended { <SignInAgain/> }

  // An invisible screen keeps its typing and its scroll position.
  <div class.signed-out={Server.session_ended}>children()</div>

  // The last title wins, and the screen's may be private.
  if Server.session_ended { <title>"Sign in again"</title> }
}

// Goes around the screens that a visitor may see.
pub view Plain(children: view()) in Layout { <main class="flow narrow">children()</main> }

// Goes around the screens that need an account.
pub view Shell(children: view()) in Layout {
  live me = await Server.account.me()

  // Findings and Compare share the switch, so their links keep it.
  live includes_issues = router.query("include_issues") == "true"

  // Shows what the rest of the team does meanwhile.
  task live { await Server.follow_changes() }

  <div class="shell">
    <header>
      <a class="brand" href="/">
        <Icon name={icons.blend}/><span class="app-name">"What the Failures Share"</span>
      </a>
      <nav>
        <NavLink section="" href={if @includes_issues { "/?include_issues=true" } else { "/" }}>
          <Icon name={icons.chart_bar}/>"Findings"
        </NavLink>
        <NavLink
          section="compare"
          href={if @includes_issues { "/compare?include_issues=true" } else { "/compare" }}
        >
          <Icon name={icons.layout_grid}/>"Compare"
        </NavLink>
        <NavLink section="issues" href="/issues">
          <Icon name={icons.bookmark}/>
          <span class="wide-only">"Known issues"</span>
          <span class="narrow-only">"Issues"</span>
        </NavLink>
        <NavLink section="log" href="/log"><Icon name={icons.phone_incoming}/>"Log a call"</NavLink>
        <NavLink section="calls" href="/calls"><Icon name={icons.list}/>"Calls"</NavLink>
        if @me.is_lead {
          <NavLink section="lists" href="/lists"><Icon name={icons.tags}/>"Lists"</NavLink>
          <NavLink section="people" href="/people"><Icon name={icons.users}/>"People"</NavLink>
        }
      </nav>
      <div class="row"><AccountMenu name={@me.name}/></div>
    </header>
    <drafts.UnsavedDrafts/>
    children()
  </div>
  <dialog.ConfirmDialog/>
  <toasts.ToastList/>
}

// `section` is the first segment of the addresses at which the link is the current one.
view NavLink(section: Str, children: view(), ...a) {
  <a aria-current={if (router.segments().first() else "") == section { "page" }} ...>
    children()
  </a>
}

view AccountMenu(name: Str) {
  <menus.Menu aria-label="Account" class="ghost">
    view label() {
      <Avatar name={name}/><span class="wide-only my-name">{name}</span>
    }
    <menus.MenuLink href="/account">"Your account"</menus.MenuLink>
    <menus.MenuItem on.click={Server.sign_out("/")}>"Sign out"</menus.MenuItem>
  </menus.Menu>
}

// An input and its label. If what's typed is refused, Stet puts the reason after the label, inside
// the div.
pub view Field(label: Str, ...input) {<div><label>{label} <input .../></label></div>}

pub view PeriodSelect(period: Period, on.change: Period) {
  <select aria-label="Period" class="period" value={period} on.change={on.change(value)}>
    for choice in Period.all { <option value={choice.name}>{choice.label}</option> }
  </select>
}
