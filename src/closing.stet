// How a job ends, and the list of those that have.
import calls { Seen }
import fields
import server/backend { Tx, User }
import ./access { CarRef }
import ./car { Car, Stage }
import ./cars
import ./progress
import ./state { State }

export mutation sign_off(edit db: State, edit tx: Tx, seen: Seen<CarRef>) {
  car = car_to_close(db, tx, seen)
  if car.teardown.pieces.is_empty() {
    fail calls.invalid("No piece is recorded, so none was put back. Close the job unfinished.")
  }

  if not progress.is_ready_to_sign_off(car) {
    fail calls.invalid("Every piece has to be back on and passed, with no bolt left over.")
  }

  db.save(edit tx, seen.value.id, car.closed(:signed_off, tx.now), "signed the car off")
}

// For a car that leaves in pieces, or that was booked in by mistake.
export mutation abandon(edit db: State, edit tx: Tx, seen: Seen<CarRef>) {
  car = car_to_close(db, tx, seen)
  db.save(edit tx, seen.value.id, car.closed(:abandoned, tx.now), "closed the job unfinished")
}

fn car_to_close(db: State, tx: Tx, seen: Seen<CarRef>) -> Car {
  access.permit(tx, :close)
  car = access.car_to_change(db, seen.value.id)
  seen.check_unchanged(access.car_ref(db, seen.value.id))
  car
}

export mutation reopen(edit db: State, edit tx: Tx, seen: Seen<CarRef>) {
  id = seen.value.id
  car = access.car_to_reopen(db, tx, id)
  seen.check_unchanged(access.car_ref(db, id))
  cars.check_plate_is_free(db, id, car.details.plate)
  db.save(edit tx, id, car.reopened(), "reopened the job")
}

pub data ClosedJob {
  id: Text,
  plate: Text,
  vehicle: Text,
  job: Text,
  stage: Stage,
  closed_at: Moment,
}

pub ClosedJob is fields.Fields

export query list(user: User, db: State) -> List<ClosedJob> {
  access.every_car(db, user).filter_map(((id, car)) => ClosedJob {
    id,
    plate: car.details.plate,
    vehicle: car.details.vehicle,
    job: car.details.job,
    stage: car.stage,
    closed_at: try car.closed_at,
  })
}
