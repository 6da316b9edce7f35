// Recording pieces as they come off, and correcting the record.
import calls { Edit, Seen }
import server/backend { Tx }
import ../share/bolts { bolts_text }
import ../share/spelling { name_key }
import ./access { PieceRef }
import ./piece { PieceDetails }
import ./state { State }
import ./teardown { Teardown }
import ./tray_record { TrayName }

// Returns the piece's number.
export mutation record(edit db: State, edit tx: Tx, car_id: Text, details: PieceDetails) -> Int {
  var car = access.car_to_change(db, car_id)
  tidy = tidied(details)
  number = car.teardown.record(tidy)
  bolts = bolts_text(tidy.bolts)
  db.save(edit tx, car_id, car, "took off {tidy.name}, into tray {tidy.tray} with {bolts}", number)
  number
}

export mutation correct(
  edit db: State,
  edit tx: Tx,
  car_id: Text,
  number: Int,
  change: Edit<PieceDetails>,
) -> PieceDetails {
  var car = access.car_to_change(db, car_id)
  was = car.teardown.piece(number).details
  now = tidied(change.over(was))
  if now == was { return now }

  access.permit_correction(tx, car, number, now)
  car.teardown.correct(number, now)
  db.save(edit tx, car_id, car, describe_correction(car.teardown, was, now), number)
  now
}

fn describe_correction(teardown: Teardown, was: PieceDetails, now: PieceDetails) -> Text {
  var changes = List<Text>()
  if now.name != was.name { changes.push("now called {now.name}") }
  if now.tray != was.tray { changes.push("moved from tray {was.tray} to {now.tray}") }
  if now.bolts != was.bolts {
    changes.push("bolts changed from {was.bolts} to {now.bolts}")
  }

  for cover in now.covered_by.filter(it => not was.covered_by.has(it)) {
    changes.push("now under {teardown.name_of(cover)}")
  }

  for cover in was.covered_by.filter(it => not now.covered_by.has(it)) {
    changes.push("no longer under {teardown.name_of(cover)}")
  }

  if now.note != was.note { changes.push("note changed") }
  "corrected {was.name}: {changes.join(", ")}"
}

export mutation set_awaits_part(
  edit db: State,
  edit tx: Tx,
  seen: Seen<PieceRef>,
  awaits_part: Bool,
) {
  PieceRef { car_id, number, .. } = seen.value
  var car = access.car_with_piece(db, seen)
  car.teardown.set_awaits_part(number, awaits_part)
  name = car.teardown.name_of(number)
  text = if awaits_part {
    "noted that {name} needs a new part"
  } else {
    "noted that the part for {name} is here"
  }

  db.save(edit tx, car_id, car, text, number)
}

export mutation delete(edit db: State, edit tx: Tx, seen: Seen<PieceRef>) {
  PieceRef { car_id, number, .. } = seen.value
  var car = access.car_with_piece(db, seen)
  access.permit_deleting(tx, car, number)
  PieceDetails { name, bolts, .. } = car.teardown.piece(number).details
  car.teardown.delete(number)
  db.photos.remove((car_id, number))
  db.save(edit tx, car_id, car, "deleted {name}, with {bolts_text(bolts)}", number)
}

// Tray "a " is tray "A", and a piece that's chosen twice only covers this one once.
fn tidied(details: PieceDetails) -> PieceDetails {
  tray = TrayName.of(name_key(details.tray))
    else fail calls.invalid("Name the tray, in up to 12 characters.", field: "tray")

  var covered_by = List<Int>()
  for number in details.covered_by.sorted() {
    if covered_by.last() != number { covered_by.push(number) }
  }

  PieceDetails { ..details, tray, covered_by }
}
