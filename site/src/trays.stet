// The trays that a car's pieces are in.
import icons { Icon }
import ../../src/worksheet { ShownPiece, Worksheet }
import ./layout { Plate }
import ./piece_parts
import ./words

data Tray { key name: Text, pieces: List<ShownPiece> }

// Numbered trays come first, with 2 before 10.
fn by_tray(pieces: [ShownPiece]) -> List<Tray> {
  var found = Map<Text, List<ShownPiece>>()
  for piece in pieces { found.get_or_insert(piece.details.tray, []).push(piece) }
  trays = found.map((name, held) => Tray { name, pieces: held })
  trays.sorted_by(tray => (tray.name.to_int() else Int.max_value(), copy tray.name))
}

fn is_needed_now(piece: ShownPiece) -> Bool { piece.status is :ready | :short_of_bolts }

// Gives "2 pieces, 19 bolts". A piece that's back on may have left bolts behind.
fn Tray.contents(self) -> Text {
  piece_count = @pieces.count(piece => piece.bolts_in is none)
  bolts = words.bolts(@pieces.sum(piece => piece.bolts_out)).lower_ascii()
  if piece_count == 0 { bolts } else { "{piece_count.with_noun("piece", "pieces")}, {bolts}" }
}

pub view TraysToFetch(car: Worksheet) {
  live needed = by_tray(car.pieces.filter(piece => is_needed_now(piece)))

  if not @needed.is_empty() {
    <section class="group" id="fetch">
      <h2>"Trays to fetch"</h2>
      <ul class="fetch-list">
        for tray in @needed {
          <li><b>"Tray {tray.name}"</b> <small>"for {tray.contents()}"</small></li>
        }
      </ul>
    </section>
  }
}

// What should be in each tray now. On paper, each card is a label to put in its tray.
pub view TraysTab(car: Worksheet) {
  live trays = by_tray(car.pieces)

  if @trays.is_empty() {
    <div class="empty">
      <h3>"No trays yet"</h3>
      <p>"A tray appears here when a piece is recorded into it."</p>
    </div>
  } else {
    <div class="row screen-only">
      <p class="muted">"This is what should be in each tray now."</p>
      <button class="end" on.click={Window.print()}>
        <Icon name={icons.printer}/>"Print labels"
      </button>
    </div>
    <ul class="cards">
      for tray in @trays { <TrayCard plate={car.details.plate} tray={tray}/> }
    </ul>
  }
}

view TrayCard(plate: Str, tray: Tray) {
  live held = Tray {
    name: tray.name,
    pieces: tray.pieces.filter(piece => piece.bolts_in is none or piece.bolts_out > 0),
  }

  <li class="card tray-card">
    <div class="tray-label">
      <h2>"Tray {tray.name}"</h2>
      <span class="contents">
        if @held.pieces.is_empty() { "Empty" } else { {@held.contents()} }
      </span>
      <span class="paper-only"><Plate text={plate}/></span>
    </div>
    <ul>
      for piece in @held.pieces {
        <li>
          <button class="plain stretched" on.click={piece_parts.open(piece.ref)}>
            {piece.details.name}
          </button>
          if piece.bolts_in is none {
            <span class="muted">{words.bolts(piece.bolts_out)}</span>
          } else {
            <span class="danger">"{words.bolts(piece.bolts_out)} left over"</span>
          }
        </li>
      }
    </ul>
  </li>
}
