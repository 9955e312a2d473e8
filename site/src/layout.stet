// What the screens share.
import icons { Icon }
import ./sign_in { SignInAgain }

// Goes around every screen.
pub view Layout(children: view()) {
  <title>"Unusual Access Review"</title>
  if Server.session_ended { <SignInAgain/> }

  // An invisible screen keeps its typing and its scroll position.
  <div class.signed-out={Server.session_ended}>children()</div>

  // The last title wins, and the screen's may be private.
  if Server.session_ended { <title>"Sign in again"</title> }
}

// Goes around what a visitor can see.
pub view Porch(children: view()) {
  <main class="porch">
    <hgroup>
      <Icon name={icons.scan_eye}/>
      <strong>"Unusual Access Review"</strong>
      <p class="muted">"Review only the permissions that few of a person's peers hold."</p>
    </hgroup>
    children()
  </main>
}

// Two people can have one name, and whoever invites someone chooses theirs, so only the address
// says who they are.
pub fn person_label(name: Str, email: Str) -> Text { "{name} ({email})" }

// A name, with a quieter line under it.
pub view TwoLines(detail: Str, children: view()) {
  <div class="two-lines"><div>children()</div> <small>{detail}</small></div>
}

// An input and its label. If what's typed is refused, Stet puts the reason after the label, inside
// the div.
pub view Field(label: Str, ...input) {<div><label>{label} <input .../></label></div>}
