// A car's trays as the page shows them, with what should be in each.
import ../share/missing { Missing }
import ./access { PieceRef, TrayRef }
import ./account
import ./car { Car }
import ./piece { Piece }
import ./state { State }
import ./tray_record { TrayPlace, TrayRecord }

pub data TrayPiece {
  key number: Int,
  ref: PieceRef,
  name: Text,
  is_on: Bool,
  is_looked_for: Bool,  // whether a check asks if it's there
  bolts_in_tray: Int,
  missing: Missing,
}

pub data ShownCheck { checker: Text, at: Moment }

// `pieces` has those that aren't on with all their bolts, in the order that they came off.
pub data ShownTray {
  key name: Text,
  ref: TrayRef,
  place: TrayPlace,
  last_check: ShownCheck?,
  pieces: List<TrayPiece> = [],
}

// Numbered trays come first, with 2 before 10.
pub fn of_car(db: State, car_id: Str, car: Car) -> List<ShownTray> {
  var trays = Map<Text, ShownTray>()
  for number in car.teardown.pieces.keys().sorted() {
    piece = car.teardown.pieces[number]
    name = piece.details.tray
    if not trays.has(name) {
      trays[name] = empty_tray(db, car_id, name, car.teardown.tray(name))
    }

    if not piece.is_bolted() { trays[name].pieces.push(tray_piece(car_id, number, piece)) }
  }

  trays.values().sorted_by(tray => (tray.name.to_int() else Int.max_value(), copy tray.name))
}

fn empty_tray(db: State, car_id: Str, name: Str, record: TrayRecord) -> ShownTray {
  ShownTray {
    name,
    ref: TrayRef { car_id, name, revision: record.revision },
    place: record.place,
    last_check: record.last_check.map(check => ShownCheck {
      checker: account.name_of(db, check.checker_id),
      at: check.at,
    }),
  }
}

fn tray_piece(car_id: Str, number: Int, piece: Piece) -> TrayPiece {
  TrayPiece {
    number,
    ref: PieceRef { car_id, number, revision: piece.revision },
    name: piece.details.name,
    is_on: piece.is_on(),
    is_looked_for: piece.is_looked_for(),
    bolts_in_tray: piece.bolts_in_tray(),
    missing: piece.missing,
  }
}
