// Recording pieces as they come off.
import calls
import unicode
import server/backend { Tx }
import ./access
import ./piece { PieceDetails, Tray }
import ./state { State }

// Returns the piece's number.
export mutation record(edit db: State, edit tx: Tx, car_id: Text, details: PieceDetails) -> Int {
  var car = access.car_to_change(db, car_id)
  tidy = tidied(details)
  number = car.teardown.record(tidy)
  bolts = tidy.bolts.with_noun("bolt", "bolts")
  db.save(edit tx, car_id, car, "took off {tidy.name}, into tray {tidy.tray} with {bolts}", number)
  number
}

// Tray "a " is tray "A", and a piece that's chosen twice only covers this one once.
fn tidied(details: PieceDetails) -> PieceDetails {
  tray = Tray.of(unicode.upper(unicode.trim(details.tray)))
    else fail calls.invalid("Name the tray, in up to 12 characters.", field: "tray")

  var covered_by = List<Int>()
  for number in details.covered_by.sorted() {
    if covered_by.last() != number { covered_by.push(number) }
  }

  PieceDetails { ..details, tray, covered_by }
}
