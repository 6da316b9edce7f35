// A car's trays as the page shows them, with what should be in each.
import ./access { PieceRef }
import ./car { Car }
import ./piece { Piece }
import ./tray { TrayPlace }

pub data TrayPiece { key number: Int, ref: PieceRef, name: Text, is_on: Bool, bolts_in_tray: Int }

// `pieces` has those that aren't on with all their bolts, in the order that they came off.
pub data ShownTray { key name: Text, place: TrayPlace, pieces: List<TrayPiece> = [] }

// Numbered trays come first, with 2 before 10.
pub fn of_car(car_id: Str, car: Car) -> List<ShownTray> {
  var trays = Map<Text, ShownTray>()
  for number in car.teardown.pieces.keys().sorted() {
    piece = car.teardown.pieces[number]
    name = piece.details.tray
    if not trays.has(name) { trays[name] = ShownTray { name, place: car.teardown.tray(name).place } }
    if not piece.is_bolted() { trays[name].pieces.push(tray_piece(car_id, number, piece)) }
  }

  trays.values().sorted_by(tray => (tray.name.to_int() else Int.max_value(), copy tray.name))
}

fn tray_piece(car_id: Str, number: Int, piece: Piece) -> TrayPiece {
  TrayPiece {
    number,
    ref: PieceRef { car_id, number, revision: piece.revision },
    name: piece.details.name,
    is_on: piece.is_on(),
    bolts_in_tray: piece.bolts_out(),
  }
}
