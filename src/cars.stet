// The cars in the yard, and booking one in.
import calls { Edit, Seen }
import server/backend { Tx, User }
import ../share/spelling { plate_key }
import ./access { CarRef }
import ./car { Car, CarDetails, Stage }
import ./progress { Tally }
import ./state { State }

pub data ListedCar {
  key id: Text,
  details: CarDetails,
  booked_at: Moment,
  stage: Stage,
  tally: Tally,
  is_ready_to_sign_off: Bool,
}

export query in_yard(user: User, db: State) -> List<ListedCar> {
  access.open_cars(db, user).map(((id, car)) => ListedCar {
    id,
    details: car.details,
    booked_at: car.booked_at,
    stage: car.stage,
    tally: progress.tally(car),
    is_ready_to_sign_off: progress.is_ready_to_sign_off(car),
  })
}

// Returns the new car's id.
export mutation book_in(_user: User, edit db: State, edit tx: Tx, details: CarDetails) -> Text {
  check_entered_plate(details.plate)
  id = tx.new_id()
  check_plate_is_free(db, id, details.plate)
  db.cars.insert(id, Car { details, booked_at: tx.now })
  db.add_to_history(edit tx, id, "booked the car in")
  id
}

export mutation update(
  edit db: State,
  edit tx: Tx,
  id: Text,
  change: Edit<CarDetails>,
) -> CarDetails {
  car = access.car_to_change(db, id)
  details = change.over(car.details)
  if details == car.details { return details }

  if details.plate != car.details.plate { check_entered_plate(details.plate) }
  check_plate_is_free(db, id, details.plate)
  text = "changed the car's details to {details.plate}, {details.vehicle}, {details.job}"
  db.save(edit tx, id, Car { ..car, details }, text)
  details
}

export mutation finish_teardown(edit db: State, edit tx: Tx, seen: Seen<CarRef>) {
  id = seen.value.id
  var car = access.car_to_change(db, id)
  if car.stage is not :teardown { return }
  seen.check_unchanged(access.car_ref(db, id))
  if car.teardown.pieces.is_empty() { fail calls.invalid("Record the pieces that came off first.") }
  car.stage = :reassembly
  db.save(edit tx, id, car, "finished the teardown")
}

// This isn't part of `Plate`, since an earlier release may have saved one that it refuses.
fn check_entered_plate(plate: Str) {
  if plate_key(plate).is_empty() {
    fail calls.invalid("A number plate needs a letter or a digit.", field: "plate")
  }
}

pub fn check_plate_is_free(db: State, car_id: Str, plate: Str) {
  (other_id, other) = db.cars.find(it => it.open_plate, plate_key(plate)) else return
  if other_id != car_id {
    fail calls.invalid("{other.details.plate} already has an open job in the yard.", field: "plate")
  }
}
