// What the screens share.
import avatar { Avatar }
import icons { Icon }
import router
import widgets/dialog
import widgets/toasts
import ../../src/account
import ../../src/round
import ./sign_in { SignInAgain }

// Goes around every screen, including the sign-in form.
pub view Layout(children: view()) {
  <title>"Trays From the Teardown"</title>
  if Server.session_ended { <SignInAgain/> }

  // An invisible screen keeps its typing and its scroll position.
  <div class.signed-out={Server.session_ended}>children()</div>

  // The last title wins, and the screen's may be private.
  if Server.session_ended { <title>"Sign in again"</title> }
}

// Goes around the screens that need an account.
pub view Shell(children: view()) in Layout {
  live me = await Server.account.me()
  live round_size = await Server.round.size()
  live section = Text(router.segments().first() else "cars")

  // Several people work on one car, so each screen follows what the others record.
  task live { await Server.follow_changes() }

  <div class="shell">
    <header>
      <a class="brand" href="/"><Icon name={icons.wrench}/>"Trays"</a>
      <nav>
        <a href="/" aria-current={if @section == "cars" { "page" }}>
          <Icon name={icons.car_front}/>"Yard"
        </a>
        <a href="/store" aria-current={if @section == "store" { "page" }}>
          <Icon name={icons.warehouse}/>"Store"
        </a>
        if @me.is_master {
          <a href="/round" aria-current={if @section == "round" { "page" }}>
            <Icon name={icons.clipboard_check}/>"Round"
            if @round_size > 0 { <span class="badge warning">"{@round_size}"</span> }
          </a>
        }
        <a href="/closed" aria-current={if @section == "closed" { "page" }}>
          <Icon name={icons.archive}/>"Closed jobs"
        </a>
        if @me.is_master {
          <a href="/people" aria-current={if @section == "people" { "page" }}>
            <Icon name={icons.users}/>"People"
          </a>
        }
      </nav>
      <a class="row me" href="/account" aria-label="Your account">
        <Avatar name={@me.name}/>
        <span>{@me.name}</span>
      </a>
    </header>
    <main class="flow">children()</main>
  </div>
  <dialog.ConfirmDialog/>
  <toasts.ToastList/>
}

// Goes around the screens that a visitor can open.
pub view Gate(children: view()) in Layout { <main class="stack gate">children()</main> }

// An input and its label. If what's typed is refused, Stet puts the reason after the label, inside
// the div.
pub view Field(label: Str, ...input) {<div><label>{label} <input .../></label></div>}

pub view FormDialog(title: Str, on.close, children: view()) {
  <dialog.Dialog aria-label={title} on.close={on.close()}>
    <h2>{title}</h2>
    children()
  </dialog.Dialog>
}

pub view FormButtons(submit: Str, on.cancel) {
  <footer>
    <button type="button" on.click={on.cancel()}>"Cancel"</button>
    <button class="primary">{submit}</button>
  </footer>
}

pub view Plate(text: Str) { <span class="plate">{text}</span> }

pub view TrayTag(name: Str) { <span class="tray">"Tray {name}"</span> }

pub view PlaceTag(place: Str) {
  if not place.is_empty() {
    <span class="place"><Icon name={icons.map_pin}/>{place}</span>
  }
}
