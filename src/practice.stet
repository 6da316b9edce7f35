// A stripped engine that isn't real, for a new apprentice to learn the app on.
import server/backend { Tx }
import ../share/bolts { BoltCount }
import ../share/practice_plate { practice_plate }
import ./access
import ./car { Car, CarDetails }
import ./car_checks
import ./cars
import ./piece { Inspection, Note, Piece, PieceDetails, PieceName }
import ./state { State }
import ./teardown { Teardown }
import ./tray_record { TrayName }

// Returns the new car's id.
export mutation add_engine(edit db: State, edit tx: Tx) -> Text {
  access.permit(tx, :add_practice)
  id = tx.new_id()
  details = CarDetails { plate: practice_plate, vehicle: "Toyota Corolla 1.6", job: "Head gasket" }
  cars.check_plate_is_free(db, id, details.plate)
  db.cars.insert(id, Car {
    details,
    booked_at: tx.now,
    stage: :reassembly,
    teardown: stripped_engine(),
  })

  db.add_to_history(edit tx, id, "added this engine to practice on")
  id
}

fn stripped_engine() -> Teardown {
  claim every _, piece in result.pieces { piece.bolts_in is none and piece.inspection != :passed }
  claim result.pieces.size > 0

  var pieces = Map<Int, Piece>()
  for index, details in parts() {
    is_marked = details.name == "Head gasket" or details.name == "Timing belt"
    pieces[index + 1] = Piece {
      details,
      inspection: if is_marked { :awaited } else { :not_wanted },
    }
  }

  if not car_checks.repeats_no_name(Map(), pieces) { panic("each part has a name of its own") }
  Teardown { last_number: pieces.size, pieces }
}

// These are numbered from 1, in the order that they came off.
fn parts() -> List<PieceDetails> {
  [
    part("Battery", "G", 2, []),
    part("Air filter box", "A", 3, []),
    part("Heat shield", "B", 4, []),
    part("Alternator", "C", 2, [1]),
    part("Fuel rail", "A", 2, [1, 2], "The two spacers go under the rail."),
    part("Exhaust manifold", "B", 5, [3]),
    part("Intake manifold", "A", 7, [5]),
    part("Rocker cover", "D", 4, [2]),
    part("Crank pulley", "C", 1, [4]),
    part("Timing cover", "C", 6, [8, 9], "The long bolt goes at the bottom."),
    part("Timing belt", "C", 0, [10], "The painted arrow points the way it turns."),
    part("Water pump", "E", 3, [11]),
    part("Camshafts", "D", 20, [11], "The caps are numbered from the front."),
    part("Cylinder head", "F", 10, [6, 7, 13], "Tighten from the middle outward."),
    part("Head gasket", "E", 0, [14]),
  ]
}

fn part(
  name: PieceName,
  tray: TrayName,
  bolts: BoltCount,
  covered_by: List<Int>,
  note: Note = "",
) -> PieceDetails {
  PieceDetails { name, tray, bolts, covered_by, note }
}
