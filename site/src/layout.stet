// The frames that the screens share.
import avatar { Avatar }
import icons { Icon }
import router
import widgets/dialog
import widgets/menus
import widgets/toasts
import ../../src/account
import ./sign_in { SignInAgain }

// Goes around every screen.
pub view Layout(children: view()) {
  <title>"Term Desk"</title>
  if Server.session_ended { <SignInAgain/> }

  // An invisible screen keeps its typing and its scroll position.
  <div class.signed-out={Server.session_ended}>
    children()
    <dialog.ConfirmDialog/>
    <toasts.ToastList/>
  </div>

  // The last title wins, and the screen's may be private.
  if Server.session_ended { <title>"Sign in again"</title> }
}

// Goes around the screens that need no account.
pub view VisitorLayout(children: view()) in Layout { <main class="flow narrow">children()</main> }

// Goes around the screens that need an account, and aren't about one book.
pub view HomeLayout(children: view()) in Layout {
  live name = await Server.account.my_name()
  live is_staff = await Server.account.is_staff()

  task live { await Server.follow_changes() }

  <div class="shell side">
    <header>
      <Brand/>
      <nav>
        <NavLink href="/"><Icon name={icons.library}/>"Books"</NavLink>
        if @is_staff {
          <NavLink href="/people"><Icon name={icons.users}/>"People"</NavLink>
        }
        <NavLink href="/account"><Icon name={icons.key_round}/>"Account"</NavLink>
      </nav>
      <AccountMenu name={@name}/>
    </header>
    <main class="flow">children()</main>
  </div>
}

pub view Brand() {
  <a class="brand" href="/"><span class="seal" aria-hidden="true">"ض"</span>"Term Desk"</a>
}

pub view NavLink(href: Href, children: view()) {
  live path = "/{router.segments().join("/")}"

  <a href={href} aria-current={if @path == "{href}" { "page" }}>
    children()
  </a>
}

pub view AccountMenu(name: Str) {
  <div>
    <menus.Menu class="ghost account" aria-label="Account menu">
      view label() {
        <Avatar name={name}/> <bdi class="wide-only">{name}</bdi>
      }
      <menus.MenuLink href="/">"All books"</menus.MenuLink>
      <menus.MenuLink href="/account">"Your account"</menus.MenuLink>
      <menus.MenuItem on.click={Server.sign_out("/")}>"Sign out"</menus.MenuItem>
    </menus.Menu>
  </div>
}

// An input and its label. If what's typed is refused, Stet puts the reason after the label, inside
// the div.
pub view Field(label: Str, ...input) {<div><label>{label} <input .../></label></div>}
