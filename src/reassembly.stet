// Putting pieces back on, and taking them off again.
import calls { Seen }
import server/backend { Tx }
import ../share/bolts { BoltCount, bolts_text }
import ./access { PieceRef }
import ./piece { Piece, PieceDetails }
import ./state { State }

// `bolts_in` is how many of its bolts are now in, including any that went in before.
export mutation refit(edit db: State, edit tx: Tx, seen: Seen<PieceRef>, bolts_in: BoltCount) {
  PieceRef { car_id, number, .. } = seen.value
  var car = access.car_with_piece(db, seen)
  if car.stage is :teardown {
    fail calls.invalid("Finish the teardown before refitting anything.")
  }

  piece = car.teardown.piece(number)
  car.teardown.refit(number, bolts_in)
  db.save(edit tx, car_id, car, describe_refit(piece, bolts_in), number)
}

fn describe_refit(was: Piece, bolts_in: Int) -> Text {
  PieceDetails { name, bolts, .. } = was.details
  if bolts == 0 { return "refitted {name}" }
  verb = if was.is_on() { "put more bolts in" } else { "refitted" }
  "{verb} {name}: {bolts_in} of {bolts_text(bolts)} in"
}

export mutation take_off(edit db: State, edit tx: Tx, seen: Seen<PieceRef>) {
  PieceRef { car_id, number, .. } = seen.value
  var car = access.car_with_piece(db, seen)
  car.teardown.take_off(number)
  db.save(edit tx, car_id, car, "took {car.teardown.name_of(number)} off again", number)
}
