// Who may see and do what. Queries and mutations get their rows from these functions, and don't
// test the user themselves.
import calls { Seen }
import server/backend { Tx, User }
import ./car { Car }
import ./roles
import ./state { State }

// What only the master may do, and what an apprentice who tries is told.
pub table MasterAction | refusal: Str {
  mark                 | "Only the master chooses which pieces he inspects."
  inspect              | "Only the master can pass a piece or send it back."
}

pub fn is_master(user: User) -> Bool { roles.with_rank(user.role) is :master }

// This goes by the change's own caller, as `State.rules` does.
pub fn permit(tx: Tx, action: MasterAction) {
  if roles.with_rank(tx.role) is not :master { fail calls.forbidden(action.refusal) }
}

// Everyone who has an account works in the yard, and may see every car. The oldest comes first.
pub fn open_cars(db: State, _user: User) -> List<(Text, Car)> {
  db.cars.all().map(row => (row.key(), row.value()))
}

pub fn car(db: State, _user: User, id: Str) -> Car { find_car(db, id) }

pub fn car_to_change(db: State, id: Str) -> Car { find_car(db, id) }

// A piece as someone saw it. Their screen may be out of date, so the page passes this back in place
// of a number.
pub data PieceRef { car_id: Text, number: Int, revision: Int }

// Returns the piece's car, unless the piece has changed since it was seen.
pub fn car_with_piece(db: State, seen: Seen<PieceRef>) -> Car {
  found = car_to_change(db, seen.value.car_id)
  piece = found.teardown.piece(seen.value.number)
  seen.check_unchanged(PieceRef { ..seen.value, revision: piece.revision })
  found
}

fn find_car(db: State, id: Str) -> Car {
  db.cars.get(id) else fail calls.not_found("There's no such car in this yard.")
}
