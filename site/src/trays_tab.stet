// A car's Trays tab, which has a card for each tray.
import icons { Icon }
import ../../src/shown_trays { ShownTray }
import ../../src/worksheet { Worksheet }
import ./check_dialog { CheckButton, CheckDialog }
import ./layout { PlaceTag, Plate }
import ./piece_parts
import ./place_editor { PlaceButton, PlaceEditor }
import ./tray_contents { MissingFromTray, contents, is_in_tray }
import ./words

// What should be in each tray now. On paper, each card is a label to put in its tray.
pub view TraysTab(car: Worksheet) {
  var checking: ShownTray? = none

  if car.trays.is_empty() {
    <div class="empty">
      <h3>"No trays yet"</h3>
      <p>"A tray appears here when a piece is recorded into it."</p>
    </div>
  } else {
    <div class="row screen-only">
      <p class="muted">"This is what should be in each tray now."</p>
      <button class="end" on.click={Window.print()}>
        <Icon name={icons.printer}/>"Print labels"
      </button>
    </div>
    <ul class="cards">
      for tray in car.trays {
        <TrayCard car={car} tray={tray} on.check={@checking = tray}/>
      }
    </ul>
  }
  if @checking is some(tray) {
    <CheckDialog plate={car.details.plate} tray={tray} on.close={@checking = none}/>
  }
}

view TrayCard(car: Worksheet, tray: ShownTray, on.check) {
  var is_placing = false

  <li class="card tray-card">
    <div class="tray-label">
      <h2>"Tray {tray.name}"</h2>
      <span class="contents">{contents(tray.pieces)}</span>
      <span class="paper-only"><Plate text={car.details.plate}/></span>
      <PlaceTag place={tray.place}/>
    </div>
    <ul>
      for piece in tray.pieces if is_in_tray(piece) or piece.bolts_in_tray > 0 {
        <li>
          <button class="plain stretched" on.click={piece_parts.open(piece.ref)}>
            {piece.name}
          </button>
          if piece.is_on {
            <span class="danger">"{words.bolts(piece.bolts_in_tray)} left over"</span>
          } else if piece.missing.piece {
            <span class="muted">"{words.bolts(piece.bolts_in_tray)} only"</span>
          } else {
            <span class="muted">{words.bolts(piece.bolts_in_tray)}</span>
          }
        </li>
      }
    </ul>
    <MissingFromTray tray={tray}/>
    if car.closed_at is none {
      <div class="row tray-actions screen-only">
        <PlaceButton tray={tray} on.click={@is_placing = true}/>
        if not tray.pieces.is_empty() {
          <CheckButton label="Check tray {tray.name}" on.click={on.check()}/>
        }
      </div>
    }
    if @is_placing {
      <PlaceEditor car_id={car.id} tray={tray} on.close={@is_placing = false}/>
    }
  </li>
}
