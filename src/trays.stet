// The mutations on a car's trays: saying where one is kept, and checking it.
import calls { Edit, Seen }
import server/backend { Tx }
import ../share/bolts { bolts_text, loose_bolts_text }
import ../share/spelling { name_key }
import ./access { TrayRef }
import ./car { FoundCount, LooseBolts }
import ./loose_bolts
import ./piece { Piece }
import ./state { State }
import ./teardown { Finding, Teardown }
import ./tray_record { LastCheck, TrayPlace }

// A place that looks blank clears it.
export mutation set_place(
  edit db: State,
  edit tx: Tx,
  car_id: Text,
  tray: Text,
  change: Edit<TrayPlace>,
) -> TrayPlace {
  var car = access.car_to_change(db, car_id)
  record = car.teardown.tray(tray)
  typed = change.over(record.place)
  place: TrayPlace = if name_key(typed).is_empty() { "" } else { typed }
  if place == record.place { return place }

  car.teardown.set_tray_place(tray, place)
  db.save(edit tx, car_id, car, describe_move(tray, record.place, place))
  place
}

fn describe_move(tray: Str, was: Str, now: Str) -> Text {
  if was.is_empty() { return "put tray {tray} at “{now}”" }
  if now.is_empty() { return "cleared the place of tray {tray}, which was “{was}”" }
  "moved tray {tray} from “{was}” to “{now}”"
}

// Returns how many extra bolts were found, which the checker has to take to the master.
export mutation check(
  edit db: State,
  edit tx: Tx,
  seen: Seen<TrayRef>,
  findings: List<Finding>,
) -> Int {
  TrayRef { car_id, name, .. } = seen.value
  var car = access.car_with_tray(db, seen)
  before = copy car.teardown
  extra =
    car.teardown.record_check(name, findings, LastCheck { checker_id: tx.user_id, at: tx.now })
  if extra > 0 {
    count = FoundCount.of(extra) else fail calls.invalid(
      "That's {extra} extra bolts, and a report can have 99 at most. Take them to the master first."
    )

    found = LooseBolts { id: tx.new_id(), count, place: "In tray {name}", finder_id: tx.user_id }
    loose_bolts.add_report(edit car, found)
  }

  db.save(edit tx, car_id, car, describe_check(name, before, car.teardown, findings, extra))
  extra
}

fn describe_check(
  tray: Str,
  before: Teardown,
  after: Teardown,
  findings: [Finding],
  extra: Int,
) -> Text {
  if findings.is_empty() { return "checked tray {tray}, which should be empty" }
  figures =
    findings.map(it => describe_finding(before.piece(it.number), after.piece(it.number), it))
  text = "checked tray {tray}: {figures.join(", ")}"
  if extra == 0 { return text }
  "{text}, and reported {loose_bolts_text(extra)}"
}

// Gives "Fuel rail (there, 1 of 2 bolts, 1 missing)".
fn describe_finding(was: Piece, now: Piece, found: Finding) -> Text {
  var figures = List<Text>()
  if found.is_there is some(is_there) {
    figures.push(if is_there { "there" } else { "not there" })
  }

  if now.missing.piece and found.is_there != false { figures.push("not yet settled") }
  figures.push("{found.bolts} of {bolts_text(was.bolts_out())}")
  if found.bolts > was.bolts_out() { figures.push("{found.bolts - was.bolts_out()} extra") }
  if now.missing.bolts > 0 {
    is_news = now.missing.bolts > was.missing.bolts
    figures.push("{now.missing.bolts} {if is_news { "missing" } else { "still missing" }}")
  }

  "{was.details.name} ({figures.join(", ")})"
}
