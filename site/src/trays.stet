// The trays that a car's pieces are in.
import ../../src/worksheet { ShownPiece, Worksheet }
import ./words

data Tray { key name: Text, pieces: List<ShownPiece> }

// Numbered trays come first, with 2 before 10.
fn by_tray(pieces: [ShownPiece]) -> List<Tray> {
  var found = Map<Text, List<ShownPiece>>()
  for piece in pieces { found.get_or_insert(piece.details.tray, []).push(piece) }
  trays = found.map((name, held) => Tray { name, pieces: held })
  trays.sorted_by(tray => (tray.name.to_int() else Int.max_value(), copy tray.name))
}

fn is_needed_now(piece: ShownPiece) -> Bool { piece.status is :ready | :short_of_bolts }

// Gives "2 pieces, 19 bolts". A piece that's back on may have left bolts behind.
fn Tray.contents(self) -> Text {
  piece_count = @pieces.count(piece => piece.bolts_in is none)
  bolts = words.bolts(@pieces.sum(piece => piece.bolts_out)).lower_ascii()
  if piece_count == 0 { bolts } else { "{piece_count.with_noun("piece", "pieces")}, {bolts}" }
}

pub view TraysToFetch(car: Worksheet) {
  live needed = by_tray(car.pieces.filter(piece => is_needed_now(piece)))

  if not @needed.is_empty() {
    <section class="group" id="fetch">
      <h2>"Trays to fetch"</h2>
      <ul class="fetch-list">
        for tray in @needed {
          <li><b>{tray.name}</b> <small>"for {tray.contents()}"</small></li>
        }
      </ul>
    </section>
  }
}
