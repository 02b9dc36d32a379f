// What the screens share.
import avatar { Avatar }
import icons { Icon }
import router
import widgets/menus
import widgets/toasts
import widgets/tooltips
import ../../src/account
import ../../src/catch_up
import ./sign_in { SignInAgain }

// Goes around every screen.
pub view Layout(children: view()) {
  <title>"While Away"</title>
  if Server.session_ended { <SignInAgain/> }

  // An invisible screen keeps its typing and its scroll position.
  <div class.signed-out={Server.session_ended}>
    children()
    <toasts.ToastList/>
    <tooltips.Tooltips/>
  </div>

  // The last title wins, and the screen's may be private.
  if Server.session_ended { <title>"Sign in again"</title> }
}

// Goes around the screens that a visitor can reach. It isn't a layout, since the error page only
// gets those of the screen that it stands in for.
pub view Doorway(children: view()) {
  <main class="flow narrow doorway">
    <hgroup>
      <p class="brand"><Icon name={icons.sunrise}/>"While Away"</p>
      <p>"See what's different since your last visit, in just the folders that you watch."</p>
    </hgroup>
    children()
  </main>
}

// Goes around the screens that need an account.
pub view Shell(children: view()) in Layout {
  live name = await Server.account.my_name()
  live is_admin = await Server.account.is_admin()

  task live { await Server.follow_changes() }

  <div class="shell">
    <header>
      <a class="brand" href="/"><Icon name={icons.sunrise}/>"While Away"</a>
      <nav>
        <NavLink href="/"><Icon name={icons.inbox}/>"Catch up" <UnseenCount/></NavLink>
        <NavLink href="/my-tasks"><Icon name={icons.user_check}/>"My tasks"</NavLink>
        <NavLink href="/tasks"><Icon name={icons.list_tree}/>"Tasks"</NavLink>
        <NavLink href="/watching"><Icon name={icons.eye}/>"Watching"</NavLink>
        if @is_admin {
          <NavLink href="/people"><Icon name={icons.users}/>"People"</NavLink>
        }
      </nav>
      <div class="row"><AccountMenu name={@name}/></div>
    </header>
    children()
  </div>
}

view NavLink(href: Href, children: view()) {
  live is_current = "/{router.segments().join("/")}" == "{href}"

  <a href={href} aria-current={if @is_current { "page" }}>
    children()
  </a>
}

view UnseenCount() {
  live report = Server.catch_up.report()

  if @report is some(report) and report.total > 0 {
    <span class="badge primary unseen-count">{report.total.with_commas()}</span>
  }
}

view AccountMenu(name: Str) {
  <menus.Menu class="ghost" aria-label="Account">
    view label() {
      <Avatar name={name}/><span class="wide-only">{name}</span>
    }
    <menus.MenuLink href="/account">"Your account"</menus.MenuLink>
    <menus.MenuItem on.click={Server.sign_out("/")}>"Sign out"</menus.MenuItem>
  </menus.Menu>
}

// An input and its label. If what's typed is refused, Stet puts the reason after the label, inside
// the div.
pub view Field(label: Str, ...input) {<div><label>{label} <input .../></label></div>}
