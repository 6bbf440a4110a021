// What the screens share.
import avatar { Avatar }
import icons { Icon }
import router
import widgets/dialog
import widgets/menus
import widgets/toasts
import ../../src/account { Profile }
import ./sign_in { SignInAgain }

// Goes around every screen.
pub view Layout(children: view()) {
  <title>"It Wouldn't Scan"</title>
  if Server.session_ended { <SignInAgain/> }

  // An invisible screen keeps its typing and its scroll position.
  <div class.signed-out={Server.session_ended}>
    children()
    <dialog.ConfirmDialog/>
    <toasts.ToastList/>
  </div>

  // The last title wins, and the screen's may be private.
  if Server.session_ended { <title>"Sign in again"</title> }
}

// Goes around the screens that a visitor can open.
pub view Lobby(children: view()) in Layout { <main class="flow narrow">children()</main> }

// Goes around the screens that need an account.
pub view Shell(children: view()) in Layout {
  live me = await Server.account.me()

  task live { await Server.follow_changes() }

  <div class="shell">
    <header>
      <a class="brand" href="/"><Icon name={icons.scan_barcode}/>"It Wouldn't Scan"</a>
      if @me.is_clerk { <OfficeLinks/> }
      <AccountMenu me={@me}/>
    </header>
    <main class="flow">children()</main>
  </div>
}

view OfficeLinks() {
  <nav>
    <SectionLink section="cases"><Icon name={icons.inbox}/>"Cases"</SectionLink>
    <SectionLink section="products"><Icon name={icons.tags}/>"Products"</SectionLink>
    <SectionLink section="stores"><Icon name={icons.store}/>"Stores"</SectionLink>
    <SectionLink section="people"><Icon name={icons.users}/>"People"</SectionLink>
  </nav>
}

view SectionLink(section: Str, children: view()) {
  <a href="/{section}" aria-current={if router.segments().first() == section { "page" }}>
    children()
  </a>
}

view AccountMenu(me: Profile) {
  <div class="row end">
    <menus.Menu aria-label="Account menu" class="ghost">
      view label() {
        <Avatar name={me.name}/>
        <span class="wide-only">{me.name}</span>
      }
      <menus.MenuLink href="/account">"Your account"</menus.MenuLink>
      <menus.MenuItem on.click={Server.sign_out("/")}>"Sign out"</menus.MenuItem>
    </menus.Menu>
  </div>
}

// An input and its label. If what's typed is refused, Stet puts the reason after the label, inside
// the div.
pub view Field(label: Str, ...input) {<div><label>{label} <input .../></label></div>}
