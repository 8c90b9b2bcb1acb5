// What the screens share.
import avatar { Avatar }
import icons { Icon }
import router
import widgets/dialog
import widgets/menus
import widgets/toasts
import widgets/tooltips
import ../../share/phrases
import ../../src/account { Me }
import ./sign_in { SignInAgain }

// Goes around every screen.
pub view Layout(children: view()) {
  <title>"Which Bundles Missed the Word"</title>
  if Server.session_ended { <SignInAgain/> }

  // An invisible screen keeps its typing and its scroll position.
  <div class.signed-out={Server.session_ended}>children()</div>

  // The last title wins, and the screen's may be private.
  if Server.session_ended { <title>"Sign in again"</title> }
}

// Goes around the screens that a visitor may see.
pub view Entrance(children: view()) in Layout { <EntranceFrame>children()</EntranceFrame> }

pub view EntranceFrame(children: view()) {
  <main class="flow narrow entrance">
    <hgroup>
      <Icon name={icons.vote}/>
      <p class="app-name">"Which Bundles Missed the Word"</p>
      <p class="muted">"The announcement board for tonight's count"</p>
    </hgroup>
    children()
  </main>
}

// Goes around the screens that need an account.
pub view Shell(children: view()) in Layout {
  live me = await Server.account.me()

  task live { await Server.follow_changes() }

  <div class="shell">
    <header class="dark">
      <a class="brand" href="/"><Icon name={icons.vote}/>"Missed the Word"</a>
      <Navigation me={@me}/>
      <AccountMenu name={@me.name}/>
    </header>
    <main class="flow">
      <UnheardBanner me={@me}/>
      children()
    </main>
  </div>
  <dialog.ConfirmDialog/>
  <toasts.ToastList/>
  <tooltips.Tooltips/>
}

view Navigation(me: Me) {
  <nav>
    if me.is_supervisor {
      <NavLink to="/"><Icon name={icons.layout_grid}/>"Hall"</NavLink>
      if me.leads is some(table) {
        <NavLink to="/tables/{table}"><Icon name={icons.list_checks}/>"My table"</NavLink>
      }
      <NavLink to="/instructions"><Icon name={icons.megaphone}/>"Instructions"</NavLink>
      <NavLink to="/record"><Icon name={icons.scroll_text}/>"Record"</NavLink>
      <NavLink to="/tables"><Icon name={icons.settings_2}/>"Set-up"</NavLink>
      <NavLink to="/people"><Icon name={icons.users}/>"People"</NavLink>
    } else if me.leads is not none {
      <NavLink to="/"><Icon name={icons.list_checks}/>"My table"</NavLink>
      <NavLink to="/instructions"><Icon name={icons.megaphone}/>"Instructions"</NavLink>
    }
  </nav>
}

view NavLink(to: Href, children: view()) {
  live is_here = "{to}" == "/{router.segments().join("/")}"

  <a href={to} aria-current={if @is_here { "page" }}>
    children()
  </a>
}

// This stays in view, since the leader may be on another screen or far down their list.
view UnheardBanner(me: Me) {
  if me.leads is some(table) and me.unheard.first() is some(oldest) {
    target: Href = if me.is_supervisor {
      "/tables/{table}#unheard-{oldest}"
    } else {
      "/#unheard-{oldest}"
    }
    <a class="unheard-banner" href={target}>
      <Icon name={icons.bell_ring}/>
      "Your table hasn't acknowledged {phrases.numbered("instruction", me.unheard)}"
    </a>
  }
}

view AccountMenu(name: Str) {
  <div class="row">
    <menus.Menu aria-label="Your account" class="ghost">
      view label() {
        <Avatar name={name}/>
        <span class="wide-only">{name}</span>
      }
      <menus.MenuLink href="/account">"Change your password"</menus.MenuLink>
      <menus.MenuItem on.click={Server.sign_out("/")}>"Sign out"</menus.MenuItem>
    </menus.Menu>
  </div>
}

// An input and its label. If what's typed is refused, Stet puts the reason after the label, inside
// the div.
pub view Field(label: Str, ...input) {<div><label>{label} <input .../></label></div>}
