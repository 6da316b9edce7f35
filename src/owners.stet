// Whom to call about a car. Only the master deals with owners, so only he sees this.
import calls { Edit }
import server/backend { Tx, User }
import server/private_rows { Private }
import ./access
import ./car { Owner }
import ./state { OwnerRow, State }

export mutation update(
  user: User,
  edit db: State,
  edit tx: Tx,
  car_id: Text,
  change: Edit<Owner>,
) -> Owner {
  access.permit(tx, :deal_with_owners)
  _ = access.car_to_change(db, car_id)
  owner = change.over(access.owner(db, user, car_id) else Owner {})
  db.owners.put(car_id, Private("masters", OwnerRow { contact: owner }))
  owner
}
