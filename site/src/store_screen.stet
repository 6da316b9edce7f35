// The store: where every open job's trays are, and which of them are due a check.
import icons { Icon }
import locale
import ../../src/account
import ../../src/storeroom { StoredTray }
import ./check_dialog { CheckButton, CheckDialog }
import ./layout { Plate, Shell, TrayTag }
import ./store_search { Search }
import ./tray_contents { MissingFromTray, contents }

view StoreScreen(edit only_due: Bool = false) at "/store" in Shell {
  live shelves = await Server.storeroom.shelves()
  live me = await Server.account.me()
  var typed = ""
  live search = Search(@typed)
  live shown = store_search.narrow(@shelves, @search, @only_due)
  var checking: StoredTray? = none

  <title>"The store"</title>
  <header>
    <h1>"The store"</h1>
    <label>
      <input type="checkbox" role="switch" checked={edit @only_due}/>"Only trays that are due"
    </label>
  </header>

  // The master may type an owner's name on a shared phone, so this is never stored, and isn't in
  // the address.
  <input
    id="store-search"
    type="search"
    aria-label="Search the store"
    placeholder={if @me.is_master { "Piece, car, place or owner" } else { "Piece, car or place" }}
    data-never-store=""
    autocomplete="off"
    spellcheck="false"
    value={edit @typed}
  />
  if @shown.is_empty() and not @search.is_blank() {
    <div class="empty" role="status">
      <h2>"No tray matches"</h2>
      <button
        on.click={
          @typed = ""
          Window.focus("store-search")
        }
      >
        "Clear the search"
      </button>
    </div>
  } else if @shown.is_empty() {
    <div class="empty">
      <Icon name={icons.warehouse}/>
      <h2>
        if @only_due { "No tray is due" } else { "No trays to check" }
      </h2>
      <p>"A tray is due seven days after its last check, or after its car came in."</p>
    </div>
  }
  for shelf in @shown {
    <section class="group shelf">
      <h2>
        if shelf.place.is_empty() { "No place" } else { {shelf.place} }
      </h2>
      <ul class="list">
        for stored in shelf.trays key (stored.tray.ref.car_id, stored.tray.name) {
          <TrayRow stored={stored} on.check={@checking = stored}/>
        }
      </ul>
    </section>
  }
  if @checking is some(stored) {
    <CheckDialog plate={stored.plate} tray={stored.tray} on.close={@checking = none}/>
  }
}

view TrayRow(stored: StoredTray, on.check) {
  live tray = stored.tray

  <li class="stored-tray">
    <div class="row">
      <a href="/cars/{@tray.ref.car_id}?tab=trays"><Plate text={stored.plate}/></a>
      <TrayTag name={@tray.name}/>
      if stored.is_due { <span class="badge warning">"Due"</span> }
    </div>
    <div>
      <p class="contents">{contents(@tray.pieces)}</p>
      <MissingFromTray tray={@tray}/>
      <small>
        if @tray.last_check is some(check) {
          "Checked by {check.checker}, {locale.date_time(check.at)}"
        } else {
          "Never checked"
        }
      </small>
    </div>
    <CheckButton label="Check tray {@tray.name} of {stored.plate}" on.click={on.check()}/>
  </li>
}
