// Putting pieces back on, and taking them off again.
import calls { Seen }
import server/backend { Tx }
import ./access { PieceRef }
import ./piece { BoltCount }
import ./state { State }

// `bolts_in` is how many of its bolts are now in, including any that went in before.
export mutation refit(edit db: State, edit tx: Tx, seen: Seen<PieceRef>, bolts_in: BoltCount) {
  PieceRef { car_id, number, .. } = seen.value
  var car = access.car_with_piece(db, seen)
  if car.stage is :teardown {
    fail calls.invalid("Finish the teardown before refitting anything.")
  }

  piece = car.teardown.piece(number)
  car.teardown.refit(number, bolts_in)
  verb = if piece.is_on() { "put more bolts in" } else { "refitted" }
  text = "{verb} {piece.details.name}: {bolts_in} of {piece.details.bolts} bolts in"
  db.save(edit tx, car_id, car, text, number)
}

export mutation take_off(edit db: State, edit tx: Tx, seen: Seen<PieceRef>) {
  PieceRef { car_id, number, .. } = seen.value
  var car = access.car_with_piece(db, seen)
  car.teardown.take_off(number)
  db.save(edit tx, car_id, car, "took {car.teardown.name_of(number)} off again", number)
}
