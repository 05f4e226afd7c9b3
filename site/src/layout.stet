// The frames that go around the screens.
import avatar { Avatar }
import icons { Icon }
import router
import widgets/dialog
import widgets/toasts
import ../../src/account
import ./sign_in { SignInAgain }

// Goes around every screen.
pub view Layout(children: view()) {
  <title>"From Block to Bone"</title>
  if Server.session_ended { <SignInAgain/> }

  // An invisible screen keeps its typing and its scroll position.
  <div class.signed-out={Server.session_ended}>children()</div>
  <dialog.ConfirmDialog/>
  <toasts.ToastList/>

  // The last title wins, and the screen's may be private.
  if Server.session_ended { <title>"Sign in again"</title> }
}

// Goes around the screens that need no account.
pub view Lobby(children: view()) in Layout { <main class="flow narrow">children()</main> }

// Goes around the screens for the lab's members, and keeps them up with what the others do.
pub view Shell(children: view()) in Layout {
  live me = await Server.account.me()

  task live { await Server.follow_changes() }

  <div class="shell">
    <header>
      <a class="brand" href="/"><Icon name={icons.bone}/>"From Block to Bone"</a>
      <nav>
        <Place section="" href="/"><Icon name={icons.kanban}/>"Board"</Place>
        <Place section="blocks" href="/blocks"><Icon name={icons.box}/>"Blocks"</Place>
        <Place section="specimens" href="/specimens"><Icon name={icons.skull}/>"Specimens"</Place>
        <Place section="joins" href="/joins"><Icon name={icons.merge}/>"Joins"</Place>
        <Place section="bones" href="/bones"><Icon name={icons.bone}/>"Bones"</Place>
        <Place section="hours" href="/hours"><Icon name={icons.clock}/>"Hours"</Place>
        if @me.role is :curator {
          <Place section="people" href="/people"><Icon name={icons.users}/>"People"</Place>
        }
      </nav>
      <div class="row">
        <a class="me" href="/account" aria-label="Your account">
          <Avatar name={@me.name}/>
          <span class="wide-only">{@me.name}</span>
        </a>
        <button
          class="ghost icon"
          aria-label="Sign out"
          title="Sign out"
          on.click={Server.sign_out("/")}
        >
          <Icon name={icons.log_out}/>
        </button>
      </div>
    </header>
    <main class="flow">children()</main>
  </div>
}

// A link that's marked while the address begins with `section`.
view Place(section: Str, children: view(), ...a) {
  <a aria-current={if (router.segments().first() else "") == section { "page" }} ...>
    children()
  </a>
}
