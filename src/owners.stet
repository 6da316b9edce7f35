// Whom to call about a car. Only the master deals with owners, so only he sees this.
import calls { Edit }
import server/backend { Tx, User }
import server/private_rows { Private }
import ./access
import ./car { Owner }
import ./state { OwnerRow, State }

export mutation update(
  user: User,
  edit db: State,
  edit tx: Tx,
  car_id: Text,
  change: Edit<Owner>,
) -> Owner {
  access.permit(tx, :deal_with_owners)
  _ = access.car_to_change(db, car_id)
  was = access.owner(db, user, car_id) else Owner {}
  now = change.over(was)
  if now == was { return now }

  db.owners.put(car_id, Private("masters", OwnerRow { contact: now }))
  db.add_to_owner_history(tx, car_id, "changed the owner's {what_changed(was, now)}")
  now
}

// A line is never erased, so it doesn't repeat the name or the number.
fn what_changed(was: Owner, now: Owner) -> Text {
  if now.phone == was.phone { return "name" }
  if now.name == was.name { "phone number" } else { "name and phone number" }
}
