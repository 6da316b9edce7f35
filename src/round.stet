// The master's round: what needs him, on every car in the yard.
import server/backend { User }
import ./access
import ./car { Car }
import ./progress
import ./state { State }
import ./worksheet { Worksheet }

// The cars that need him now, or that have a piece that he has marked.
export query cars(user: User, db: State) -> List<Worksheet> {
  access.cars_for_round(db, user).filter_map(((id, car)) => {
    has_mark = car.teardown.pieces.any((_, piece) => piece.inspection is :awaited)
    if has_mark or calls_on_master(car) > 0 { some(Worksheet(db, user, id, car)) } else { none }
  })
}

// For the badge in the navigation. An apprentice has no round, and gets 0.
export query size(user: User, db: State) -> Int {
  if not access.is_master(user) { return 0 }
  access.cars_for_round(db, user).sum(((_, car)) => calls_on_master(car))
}

// A piece that's on but isn't done either awaits him or is short of bolts. Each piece counts once.
fn calls_on_master(car: Car) -> Int {
  // The harm: the master never hears of a leftover bolt, of something that's missing, or of a piece
  // that's waiting for him.
  claim if progress.has_bolts_left_over(car) { result > 0 }
  claim if progress.has_anything_missing(car) { result > 0 }
  claim every _, piece in car.teardown.pieces {
    if piece.bolts_in is not none and piece.inspection == :awaited { result > 0 }
  }

  if progress.is_ready_to_sign_off(car) { return 1 }
  car.loose_bolts.size + car.teardown.pieces.count((_, piece) => {
    (piece.is_on() and not piece.is_done()) or not piece.missing.is_nothing()
  })
}
