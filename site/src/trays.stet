// The trays that a car's pieces are in.
import icons { Icon }
import ../../src/tray_list { ShownTray, TrayPiece }
import ../../src/worksheet { Worksheet }
import ./layout { PlaceTag, Plate }
import ./piece_parts
import ./place_editor { PlaceButton }
import ./words

// Each tray that's needed now, with just the pieces that it's needed for.
fn to_fetch(car: Worksheet) -> List<ShownTray> {
  workable = car.pieces.filter(piece => piece.status is :ready | :short_of_bolts)
  numbers = Set.of(workable.map(piece => piece.number))
  car.trays
    .map(tray => ShownTray { ..tray, pieces: tray.pieces.filter(it => numbers.has(it.number)) })
    .filter(tray => not tray.pieces.is_empty())
}

// Gives "2 pieces, 19 bolts". A piece that's back on may have left bolts behind.
fn contents(pieces: [TrayPiece]) -> Text {
  if pieces.is_empty() { return "Empty" }
  piece_count = pieces.count(piece => not piece.is_on)
  bolts = words.bolts(pieces.sum(piece => piece.bolts_in_tray)).lower_ascii()
  if piece_count == 0 { bolts } else { "{piece_count.with_noun("piece", "pieces")}, {bolts}" }
}

pub view TraysToFetch(car: Worksheet) {
  live needed = to_fetch(car)

  if not @needed.is_empty() {
    <section class="group" id="fetch">
      <h2>"Trays to fetch"</h2>
      <ul class="fetch-list">
        for tray in @needed {
          <li>
            <b>"Tray {tray.name}"</b>
            <PlaceTag place={tray.place}/>
            <small>"for {contents(tray.pieces)}"</small>
          </li>
        }
      </ul>
    </section>
  }
}

// What should be in each tray now. On paper, each card is a label to put in its tray.
pub view TraysTab(car: Worksheet) {
  if car.trays.is_empty() {
    <div class="empty">
      <h3>"No trays yet"</h3>
      <p>"A tray appears here when a piece is recorded into it."</p>
    </div>
  } else {
    <div class="row screen-only">
      <p class="muted">"This is what should be in each tray now."</p>
      <button class="end" on.click={Window.print()}>
        <Icon name={icons.printer}/>"Print labels"
      </button>
    </div>
    <ul class="cards">
      for tray in car.trays { <TrayCard car={car} tray={tray}/> }
    </ul>
  }
}

view TrayCard(car: Worksheet, tray: ShownTray) {
  <li class="card tray-card">
    <div class="tray-label">
      <h2>"Tray {tray.name}"</h2>
      <span class="contents">{contents(tray.pieces)}</span>
      <span class="paper-only"><Plate text={car.details.plate}/></span>
      <PlaceTag place={tray.place}/>
    </div>
    <ul>
      for piece in tray.pieces {
        <li>
          <button class="plain stretched" on.click={piece_parts.open(piece.ref)}>
            {piece.name}
          </button>
          if piece.is_on {
            <span class="danger">"{words.bolts(piece.bolts_in_tray)} left over"</span>
          } else {
            <span class="muted">{words.bolts(piece.bolts_in_tray)}</span>
          }
        </li>
      }
    </ul>
    if car.closed_at is none {
      <div class="row tray-actions screen-only"><PlaceButton car_id={car.id} tray={tray}/></div>
    }
  </li>
}
