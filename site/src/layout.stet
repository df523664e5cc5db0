// What the screens share.
import avatar { Avatar }
import icons { Icon }
import router
import widgets/dialog
import widgets/menus
import widgets/toasts
import ../../src/account
import ../../src/hands
import ../../src/helping
import ../../src/marking
import ../../src/questions
import ./sign_in { SignInAgain }

// Goes around every screen.
pub view Layout(children: view()) {
  <title>"The Gentlest Hint First"</title>
  if Server.session_ended { <SignInAgain/> }

  // An invisible screen keeps its typing and its scroll position.
  <div class.signed-out={Server.session_ended}>children()</div>
  <dialog.ConfirmDialog/>
  <toasts.ToastList/>

  // The last title wins, and the screen's may be private.
  if Server.session_ended { <title>"Sign in again"</title> }
}

// Goes around a form that needs no account.
pub view FormLayout(children: view()) in Layout { <main class="flow narrow">children()</main> }

// Goes around the screens for members.
pub view CircleLayout(children: view()) in Layout {
  live me = await Server.account.me()
  live unread = await Server.questions.unread_count()
  live own_hands = await Server.hands.mine()
  live waiting_hands = await Server.helping.waiting_count()
  live section = router.segments().first() else "puzzles"

  // Shows what the rest of the circle has done meanwhile.
  task live { await Server.follow_changes() }

  <div class="shell">
    <header>
      <a class="brand" href="/"><Icon name={icons.feather}/><span>"Gentlest Hint First"</span></a>
      <nav>
        <a href="/" aria-current={if @section == "puzzles" { "page" }}>
          <Icon name={icons.puzzle}/>
          <span>"Puzzles" <Count of={@own_hands.count(hand => hand.state is :ready)}/></span>
        </a>
        <a href="/help-out" aria-current={if @section == "help-out" { "page" }}>
          <Icon name={icons.hand_helping}/>
          <span>"Help out" <Count of={@waiting_hands}/></span>
        </a>
        <a href="/questions" aria-current={if @section == "questions" { "page" }}>
          <Icon name={icons.messages_square}/>
          <span>"Questions" <Count of={@unread}/></span>
        </a>
        if @me.is_leader {
          <MarkingLink aria-current={if @section == "marking" { "page" }}/>
          <a href="/people" aria-current={if @section == "people" { "page" }}>
            <Icon name={icons.users}/>
            "People"
          </a>
        }
      </nav>
      <AccountMenu name={@me.name}/>
    </header>
    <main class="flow">children()</main>
  </div>
}

view MarkingLink(...a) {
  live waiting = Server.marking.waiting_count()

  <a href="/marking" ...>
    <Icon name={icons.clipboard_check}/><span>"Marking" <Count of={@waiting else 0}/></span>
  </a>
}

// How many things are waiting for someone, if any are.
pub view Count(of: Int) {
  if of > 0 { <span class="count">{of}</span> }
}

view AccountMenu(name: Str) {
  <div class="row">
    <menus.Menu class="ghost" aria-label="Your account">
      view label() {
        <Avatar name={name}/>
        <span class="wide-only">{name}</span>
      }
      <menus.MenuLink href="/account">"Settings"</menus.MenuLink>
      <menus.MenuItem on.click={Server.sign_out("/")}>"Sign out"</menus.MenuItem>
    </menus.Menu>
  </div>
}

// An input and its label. If what's typed is refused, Stet puts the reason after the label, inside
// the div.
pub view Field(label: Str, ...input) {<div><label>{label} <input .../></label></div>}
