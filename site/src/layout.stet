// What the screens share.
import avatar { Avatar }
import icons { Icon }
import router
import widgets/toasts
import ../../share/invisible
import ../../src/account
import ./sign_in { SignInAgain }

// Goes around every screen.
pub view Layout(children: view()) {
  <title>"Correction desk"</title>
  if Server.session_ended { <SignInAgain/> }

  // An invisible screen keeps its typing and its scroll position.
  <div class.signed-out={Server.session_ended}>children()</div>
  <toasts.ToastList/>

  // The last title wins, and the screen's may be private.
  if Server.session_ended { <title>"Sign in again"</title> }
}

// Goes around the screens that a visitor may use.
pub view PlainLayout(children: view()) in Layout { <main class="flow narrow">children()</main> }

// Goes around the screens that need an account.
pub view Shell(children: view()) in Layout {
  live me = await Server.account.me()

  // Shows what the rest of the desk has done meanwhile.
  task live { await Server.follow_changes() }

  <div class="shell">
    <header>
      <a class="brand" href="/"><Icon name={icons.ruler}/>"Correction desk"</a>
      <nav>
        <NavLink section=""><Icon name={icons.inbox}/>"Desk"</NavLink>
        <NavLink section="requests"><Icon name={icons.list}/>"Requests"</NavLink>
        <NavLink section="panels"><Icon name={icons.shirt}/>"Panels"</NavLink>
        if @me.role is :admin {
          <NavLink section="people"><Icon name={icons.users}/>"People"</NavLink>
        }
      </nav>
      <div class="row">
        <a class="me" href="/account" aria-label="Your account">
          <Avatar name={@me.name}/>
          <span class="wide-only">{@me.name} <small>{@me.role.name}</small></span>
        </a>
        // This waits for unfinished saves itself, and holds even if the tab is closed meanwhile.
        <button class="ghost small" on.click={Server.sign_out("/")}>"Sign out"</button>
      </div>
    </header>
    <main class="flow">children()</main>
  </div>
}

view NavLink(section: Str, children: view()) {
  live is_here = (router.segments().first() else "") == section
  live address: Href = if section == "" { "/" } else { "/{section}" }

  <a href={@address} aria-current={if @is_here { "page" }}>
    children()
  </a>
}

// An input and its label. If what's typed is refused, Stet puts the reason after the label, inside
// the div.
pub view Field(label: Str, ...input) {<div><label>{label} <input .../></label></div>}

pub view NoteField(label: Str, ...textarea) {
  <div><label>{label} <textarea name="note" rows="2" ...></textarea></label></div>
}

// The top of a screen that belongs under another. `children` are its buttons.
pub view Heading(title: Str, detail: Str = "", back: Href, back_to: Str, children: view()) {
  <title>{title}</title>
  <header>
    <hgroup>
      <p><a class="back" href={back}><Icon name={icons.chevron_left}/>{back_to}</a></p>
      <h1>{title}</h1>
      if not invisible.is_blank(detail) { <p>{detail}</p> }
    </hgroup>
    <div class="row buttons">children()</div>
  </header>
}
