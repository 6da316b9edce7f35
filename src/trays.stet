// Keeping track of a car's trays while it waits.
import calls { Edit }
import server/backend { Tx }
import ./access
import ./piece { name_key }
import ./state { State }
import ./tray { TrayPlace, TrayRecord }

// A place that looks blank clears it.
export mutation set_place(
  edit db: State,
  edit tx: Tx,
  car_id: Text,
  tray: Text,
  change: Edit<TrayPlace>,
) -> TrayPlace {
  var car = access.car_to_change(db, car_id)
  record = car.teardown.tray(tray)
  typed = change.over(record.place)
  place: TrayPlace = if name_key(typed).is_empty() { "" } else { typed }
  if place == record.place { return place }

  car.teardown.trays[tray] = TrayRecord { ..record, place }
  db.save(edit tx, car_id, car, describe_move(tray, record.place, place))
  place
}

fn describe_move(tray: Str, was: Str, now: Str) -> Text {
  if was.is_empty() { return "put tray {tray} at “{now}”" }
  if now.is_empty() { return "cleared the place of tray {tray}, which was “{was}”" }
  "moved tray {tray} from “{was}” to “{now}”"
}
