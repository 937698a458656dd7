// What the screens share.
import avatar { Avatar }
import icons { Icon }
import router
import widgets/dialog
import widgets/menus
import widgets/toasts
import ../../share/word_list { Advice }
import ../../src/account
import ../../src/review
import ./sign_in { SignInAgain }

// Each outermost layout gives this id to what it draws. draft.stet only has the browser ask before
// a draft is lost while it finds the id, since a page without it has been blanked by a sign-out.
pub const screen_id = "screen"

// Goes around the sign-in form, and every screen that's hidden when a session ends.
pub view Layout(children: view()) {
  <title>"The House Word List"</title>
  if Server.session_ended { <SignInAgain/> }

  // An invisible screen keeps its typing and its scroll position.
  <div id={screen_id} class.signed-out={Server.session_ended}>children()</div>

  // The last title wins, and the screen's may be private.
  if Server.session_ended { <title>"Sign in again"</title> }
}

// Goes around the screens that need an account.
pub view Shell(children: view()) in Layout {
  live me = await Server.account.me()

  task live { await Server.follow_changes() }

  <div class="shell">
    <header>
      <a class="brand" href="/"><Icon name={icons.book_a}/><span>"The House Word List"</span></a>
      <nav>
        <NavLink to="/" icon={icons.pen_line}>"Check"</NavLink>
        <NavLink to="/rules" icon={icons.book_open}>"Word list"</NavLink>
        <NavLink to="/exceptions" icon={icons.shield_check}>"Exceptions"</NavLink>
        <NavLink to="/proposals" icon={icons.flag}>"My proposals"</NavLink>
        if @me.is_editor { <EditorLinks/> }
      </nav>
      <AccountMenu me={@me}/>
    </header>
    children()
  </div>
  <dialog.ConfirmDialog/>
  <toasts.ToastList/>
}

view EditorLinks() {
  live counts = Server.review.counts()

  <NavLink to="/review" icon={icons.inbox}>
    "Review" <Count count={@counts?.proposals else 0}/>
  </NavLink>
  <NavLink to="/conflicts" icon={icons.git_compare_arrows}>
    "Conflicts" <Count count={@counts?.conflicts else 0}/>
  </NavLink>
}

view Count(count: Int) {
  if count > 0 { <span class="badge count">"{count}"</span> }
}

view NavLink(to: Href, icon: icons.Drawing, children: view()) {
  live is_current = "/{router.segments().first() else ""}" == "{to}"

  <a href={to} aria-current={if @is_current { "page" }}>
    <Icon name={icon}/>children()
  </a>
}

view AccountMenu(me: account.Me) {
  <div class="row">
    <menus.Menu class="ghost" aria-label="Account menu">
      view label() {
        <Avatar name={me.name}/>
        <span class="own-name wide-only">{me.name}</span>
      }
      <menus.MenuLink href="/account">"Your account"</menus.MenuLink>
      if me.is_editor { <menus.MenuLink href="/people">"People"</menus.MenuLink> }
      <menus.MenuItem on.click={Server.sign_out("/")}>"Sign out"</menus.MenuItem>
    </menus.Menu>
  </div>
}

// Goes around the small forms that a visitor can reach. It's outside Layout, which would hide them
// as soon as a new password ended the session. So it needs `screen_id` itself, for a draft that's
// still in this tab's memory.
pub view VisitorLayout(children: view()) {
  <main id={screen_id} class="flow narrow">children()</main>
}

// A screen's title and what it's for. The children are its buttons.
pub view Heading(title: Str, about: Str, children: view()) {
  <title>"{title} · The House Word List"</title>
  <header>
    <hgroup><h1>{title}</h1><p>{about}</p></hgroup>
    children()
  </header>
}

// Takes the place of a list that has nothing in it.
pub view Empty(icon: icons.Drawing, title: Str, children: view()) {
  <div class="empty">
    <Icon name={icon}/>
    <h2>{title}</h2>
    children()
  </div>
}

// A rule's recommended wordings, in the editor's order.
pub view Recommended(advice: Advice) {
  if advice.prefer.is_empty() { <span class="muted">"Advice only"</span> }
  for i, wording in advice.prefer key i {
    if i > 0 { <span class="muted">" or "</span> }
    <span class="wording prefer">{wording}</span>
  }
}

// An input and its label. If what's typed is refused, Stet puts the reason after the label, inside
// the div.
pub view Field(label: Str, ...input) {<div><label>{label} <input .../></label></div>}
