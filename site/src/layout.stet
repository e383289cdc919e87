// What the screens share.
import avatar { Avatar }
import icons { Icon }
import router
import widgets/dialog
import widgets/menus
import widgets/toasts
import widgets/tooltips
import ../../src/account
import ../../src/brood_cards
import ../../src/offer_cards
import ../../src/practice
import ./practice_banner { PracticeBanner }
import ./sign_in { SignInAgain }

// Goes around every screen.
pub view Layout(children: view()) {
  <title>"Small Fry"</title>
  if Server.session_ended { <SignInAgain/> }

  // An invisible screen keeps its typing and its scroll position.
  <div class.signed-out={Server.session_ended}>children()</div>

  // The last title wins, and the screen's may be private.
  if Server.session_ended { <title>"Sign in again"</title> }
}

// Goes around the screens that need no account.
pub view Lobby(children: view()) in Layout {
  <main class="flow narrow">children()</main>
}

// Goes around the screens that are for members.
pub view Shell(children: view()) in Layout {
  live me = await Server.account.me()
  live season = await Server.practice.season()
  live chores = await Server.brood_cards.chores()
  live errand_count = await Server.offer_cards.errand_count()

  // Shows what the other members do as they do it.
  task live { await Server.follow_changes() }

  <div class="shell">
    <header>
      <a class="brand" href="/"><Icon name={icons.fish}/>"Small Fry"</a>
      <nav>
        <a href="/" aria-current={current_if("")}><Icon name={icons.trophy}/>"Standings"</a>
        <a href="/nursery" aria-current={current_if("nursery")}>
          <Icon name={icons.egg}/>"My broods"<Tally count={@chores.to_count}/>
        </a>
        <a href="/vouch" aria-current={current_if("vouch")}>
          <Icon name={icons.badge_check}/>"Vouch"<Tally count={@chores.to_vouch_for}/>
        </a>
        <a href="/swap" aria-current={current_if("swap")}>
          <Icon name={icons.arrow_left_right}/>"Swap"<Tally count={@errand_count}/>
        </a>
        <a href="/species" aria-current={current_if("species")}>
          <Icon name={icons.fish}/>"Species"
        </a>
        <a href="/broods" aria-current={current_if("broods")}>
          <Icon name={icons.book_open}/>"Records"
        </a>
      </nav>
      <menus.Menu class="ghost end" aria-label="Your menu">
        view label() {
          <Avatar name={@me.name}/><span class="my-name">{@me.name}</span>
        }
        <menus.MenuLink href="/members/{@me.id}">"Your shoal"</menus.MenuLink>
        <menus.MenuLink href="/account">"Your account"</menus.MenuLink>
        if @me.is_keeper { <menus.MenuLink href="/people">"People"</menus.MenuLink> }
        <menus.MenuItem on.click={Server.sign_out("/")}>"Sign out"</menus.MenuItem>
      </menus.Menu>
    </header>
    <main class="flow">
      <PracticeBanner season={@season} is_keeper={@me.is_keeper}/>
      children()
    </main>
    <dialog.ConfirmDialog/>
    <toasts.ToastList/>
    <tooltips.Tooltips/>
  </div>
}

view Tally(count: Int) {
  if count > 0 { <span class="tally">"{count}"</span> }
}

// Marks a link as current if the address is in its section.
fn current_if(section: Str) -> Literal? {
  if (router.segments().first() else "") == section { "page" } else { none }
}

// An input and its label. If what's typed is refused, Stet puts the reason after the label, inside
// the div.
pub view Field(label: Str, ...input) {<div><label>{label} <input .../></label></div>}
