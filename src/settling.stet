// What a check finds missing stays so until the master settles it.
import calls { Seen }
import server/backend { Tx }
import ../share/missing { Missing }
import ./access { MissingRef }
import ./piece { Remark }
import ./state { State }

export mutation settle(
  edit db: State,
  edit tx: Tx,
  seen: Seen<MissingRef>,
  settled: Missing,
  remark: Remark,
) {
  MissingRef { car_id, number, .. } = seen.value
  var car = access.car_to_settle(db, tx, seen)
  piece = car.teardown.piece(number)
  car.teardown.settle(number, settled)
  text = "settled {describe(piece.details.name, settled, piece.missing)}: “{remark}”"
  db.save(edit tx, car_id, car, text, number)
}

fn describe(name: Str, settled: Missing, missing: Missing) -> Text {
  bolts = "{settled.bolts} of {missing.bolts.with_noun("missing bolt", "missing bolts")}"
  if not settled.piece { return "{bolts} of {name}" }
  if settled.bolts == 0 { "the missing {name}" } else { "the missing {name}, and {bolts}" }
}
