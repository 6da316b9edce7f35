// Bolts that someone has found and can't place. They count as left over until the master accounts
// for them.
import calls
import server/backend { Tx }
import ../share/bolts { loose_bolts_text }
import ./access
import ./car { Car, FoundCount, LooseBolts, FoundWhere }
import ./piece { Remark }
import ./state { State }

// This keeps a car's row small.
const max_reports = 50

export mutation report(
  edit db: State,
  edit tx: Tx,
  car_id: Text,
  count: FoundCount,
  place: FoundWhere,
) {
  var car = access.car_to_change(db, car_id)
  found = LooseBolts { id: tx.new_id(), count, place, finder_id: tx.user_id }
  add_report(edit car, found)
  db.save(edit tx, car_id, car, "found {describe(found)}")
}

pub fn add_report(edit car: Car, found: LooseBolts) {
  if car.loose_bolts.size >= max_reports {
    fail calls.invalid("Ask the master to account for the earlier loose bolts first.")
  }

  car.loose_bolts.push(found)
}

// A report is never edited, so its id says just what the master saw.
export mutation account_for(edit db: State, edit tx: Tx, car_id: Text, id: Text, remark: Remark) {
  access.permit(tx, :account_for_bolts)
  var car = access.car_to_change(db, car_id)
  position = car.loose_bolts.find_where(found => found.id == id)
    else fail calls.invalid("Those bolts have been accounted for already.")
  found = car.loose_bolts.remove(position)
  db.save(edit tx, car_id, car, "accounted for {describe(found)}: “{remark}”")
}

fn describe(found: LooseBolts) -> Text { "{loose_bolts_text(found.count)} ({found.place})" }
