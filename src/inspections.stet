// The master's inspections. He marks a piece, and passes it or sends it back once it's refitted.
import calls { Seen }
import server/backend { Tx }
import ./access { PieceRef }
import ./piece { Remark }
import ./state { State }

export mutation mark(edit db: State, edit tx: Tx, seen: Seen<PieceRef>) {
  access.permit(tx, :mark)
  PieceRef { car_id, number, .. } = seen.value
  var car = access.car_with_piece(db, seen)
  car.teardown.mark(number)
  db.save(edit tx, car_id, car, "marked {car.teardown.name_of(number)} for inspection", number)
}

export mutation call_off(edit db: State, edit tx: Tx, seen: Seen<PieceRef>) {
  access.permit(tx, :mark)
  PieceRef { car_id, number, .. } = seen.value
  var car = access.car_with_piece(db, seen)
  car.teardown.call_off_inspection(number)
  db.save(edit tx, car_id, car, "called off inspecting {car.teardown.name_of(number)}", number)
}

export mutation pass(edit db: State, edit tx: Tx, seen: Seen<PieceRef>) {
  access.permit(tx, :inspect)
  PieceRef { car_id, number, .. } = seen.value
  var car = access.car_with_piece(db, seen)
  car.teardown.pass(number)
  db.save(edit tx, car_id, car, "inspected and passed {car.teardown.name_of(number)}", number)
}

export mutation send_back(edit db: State, edit tx: Tx, seen: Seen<PieceRef>, remark: Remark) {
  access.permit(tx, :inspect)
  PieceRef { car_id, number, .. } = seen.value
  var car = access.car_with_piece(db, seen)
  car.teardown.send_back(number, remark)
  db.save(edit tx, car_id, car, "sent {car.teardown.name_of(number)} back: “{remark}”", number)
}
