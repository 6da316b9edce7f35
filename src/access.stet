// Who may see and do what. Queries and mutations get their rows from these functions, and don't
// test the user themselves.
import calls
import server/backend { User }
import ./car { Car }
import ./state { State }

// Everyone who has an account works in the yard, and may see every car. The oldest comes first.
pub fn open_cars(db: State, _user: User) -> List<(Text, Car)> {
  db.cars.all().map(row => (row.key(), row.value()))
}

pub fn car(db: State, _user: User, id: Str) -> Car { find_car(db, id) }

pub fn car_to_change(db: State, id: Str) -> Car { find_car(db, id) }

fn find_car(db: State, id: Str) -> Car {
  db.cars.get(id) else fail calls.not_found("There's no such car in this yard.")
}
