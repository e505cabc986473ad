// What goes around the screens.
import avatar { Avatar }
import icons { Icon }
import router
import widgets/dialog
import widgets/menus
import widgets/toasts
import widgets/tooltips
import ../../src/account
import ../../src/release_notices { Notice }
import ./parts { IconButton }
import ./sign_in { SignInAgain }

// Goes around every screen, including the sign-in form.
pub view Frame(children: view()) {
  <title>"Offcuts"</title>
  if Server.session_ended { <SignInAgain/> }

  // An invisible screen keeps its typing and its scroll position.
  <div class.signed-out={Server.session_ended}>children()</div>
  <dialog.ConfirmDialog/>
  <toasts.ToastList/>
  <tooltips.Tooltips/>

  // The last title wins, and the screen's may be private.
  if Server.session_ended { <title>"Sign in again"</title> }
}

// Goes around the screens that a visitor may see.
pub view NarrowPage(children: view()) in Frame { <main class="flow narrow">children()</main> }

// Goes around the screens that need an account.
pub view Shell(children: view()) in Frame {
  live name = await Server.account.my_name()
  live is_staff = await Server.account.is_staff()
  live notices = await Server.release_notices.mine()

  // Offcuts come and go all day, so every screen follows other people's changes.
  task live { await Server.follow_changes() }

  <div class="shell">
    <header>
      <a class="brand" href="/"><Icon name={icons.layout_dashboard}/>"Offcuts"</a>
      <nav>
        <NavLink to="/"><Icon name={icons.layers}/>"Board"</NavLink>
        <NavLink to="/lists"><Icon name={icons.pencil_ruler}/>"My lists"</NavLink>
        <NavLink to="/reservations"><Icon name={icons.bookmark}/>"Reserved"</NavLink>
        if @is_staff {
          <NavLink to="/stock"><Icon name={icons.warehouse}/>"Stock"</NavLink>
          <NavLink to="/counter"><Icon name={icons.clipboard_list}/>"Counter"</NavLink>
        }
      </nav>
      <menus.Menu aria-label="Account" class="ghost">
        view label() {
          <Avatar name={@name}/>
          <span class="wide-only">{@name}</span>
        }
        <menus.MenuLink href="/account">"Your account"</menus.MenuLink>
        if @is_staff { <menus.MenuLink href="/people">"People"</menus.MenuLink> }
        <menus.MenuItem on.click={Server.sign_out("/")}>"Sign out"</menus.MenuItem>
      </menus.Menu>
    </header>
    <main class="flow">
      for notice in @notices { <ReleaseAlert notice={notice}/> }
      children()
    </main>
  </div>
}

view ReleaseAlert(notice: Notice) {
  <div class="alert warning release-notice screen-only" role="status">
    <p>
      "The yard has released offcut #{notice.number}, so its pieces are back on your list."
      if not notice.reason.is_blank() { " “{notice.reason}”" }
    </p>
    <IconButton
      icon={icons.x}
      label="Dismiss the notice about #{notice.number}"
      on.click={await Server.release_notices.dismiss(notice.id)}
    />
  </div>
}

view NavLink(to: Href, children: view()) {
  live is_current = "{to}" == "/" + (router.segments().first() else "")

  <a href={to} aria-current={if @is_current { "page" }}>
    children()
  </a>
}
