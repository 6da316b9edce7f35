// Where each piece stands, and a car's totals.
import ./car { Car }
import ./car_checks
import ./teardown { Teardown }

pub type Status =
  | awaits_part        // It can't go back until a new one arrives.
  | missing            // It wasn't found in its tray, and needs no new part.
  | blocked            // It's in its tray, and something that it covers isn't done.
  | ready              // It's in its tray, and nothing has to go on before it.
  | short_of_bolts     // It's on, and some of its bolts are left over.
  | bolts_missing      // It's on, and all the bolts that it lacks are missing.
  | awaits_inspection  // It's on with all its bolts, for the master to see.
  | done

pub fn status(teardown: Teardown, number: Int) -> Status {
  claim succeeds == teardown.pieces.has(number)
  claim if succeeds { is_right(result, teardown, number) }

  piece = teardown.piece(number)
  if piece.is_done() { return :done }
  if piece.is_bolted() { return :awaits_inspection }
  if piece.is_on() {
    return if piece.bolts_in_tray() > 0 { :short_of_bolts } else { :bolts_missing }
  }

  if piece.awaits_part { return :awaits_part }
  if piece.missing.piece { return :missing }
  if teardown.unfinished_under(number).is_empty() { :ready } else { :blocked }
}

// What each status tells the reader, in terms of the saved fields.
spec fn is_right(shown: Status, teardown: Teardown, number: Int) -> Bool {
  piece = teardown.pieces[number]
  is_clear = every _, under in teardown.pieces {
    if under.details.covered_by.has(number) {
      under.bolts_in == under.details.bolts and under.inspection != :awaited
    }
  }

  is_at_hand = piece.bolts_in is none and not piece.awaits_part and not piece.missing.piece
  match shown {
    :awaits_part => piece.bolts_in is none and piece.awaits_part
    :missing => piece.bolts_in is none and not piece.awaits_part and piece.missing.piece
    :blocked => is_at_hand and not is_clear
    :ready => is_at_hand and is_clear
    :short_of_bolts =>
      piece.bolts_in is some(count) and count + piece.missing.bolts < piece.details.bolts
    :bolts_missing =>
      piece.bolts_in == piece.details.bolts - piece.missing.bolts and piece.missing.bolts > 0
    :awaits_inspection => piece.bolts_in == piece.details.bolts and piece.inspection == :awaited
    :done => piece.bolts_in == piece.details.bolts and piece.inspection != :awaited
  }
}

// A piece in its tray is ready just if `refit` accepts it, with its bolts that aren't missing.
// Neither knows the job's stage.
pub fn ready_means_accepted(edit teardown: Teardown, number: Int) -> Bool fails nothing {
  claim result

  piece = teardown.pieces.get(number) else return true
  if piece.is_on() or not car_checks.hides_nothing_unfinished(teardown.pieces) { return true }
  bolts = piece.details.bolts - piece.missing.bolts
  is_ready = (status(teardown, number) catch _ { return false }) is :ready
  teardown.refit(number, bolts) catch _ { return not is_ready }
  is_ready
}

// The bolts that are left over are those that a refitted piece lacks and that aren't missing, and
// any that were found loose.
pub data Tally {
  pieces: Int,
  pieces_on: Int,
  bolts: Int,
  bolts_in: Int,
  bolts_left_over: Int,
  ready: Int,
  to_inspect: Int,
  parts_to_come: Int,
  pieces_missing: Int,
  bolts_missing: Int,
}

pub fn tally(car: Car) -> Tally {
  claim succeeds

  // The harm: a bolt that belongs on the car isn't in it, and nobody is shown that.
  claim if succeeds { (result.bolts_left_over > 0) == has_bolts_left_over(car) }
  claim if succeeds {
    (result.pieces_missing + result.bolts_missing > 0) == has_anything_missing(car)
  }

  pieces = car.teardown.pieces.values()
  statuses = car.teardown.pieces.keys().map(number => status(car.teardown, number))
  lacking = pieces.sum(piece => if piece.is_on() { piece.bolts_in_tray() } else { 0 })
  Tally {
    pieces: pieces.size,
    pieces_on: pieces.count(piece => piece.is_on()),
    bolts: pieces.sum(piece => Int(piece.details.bolts)),
    bolts_in: pieces.sum(piece => Int(piece.bolts_in else 0)),
    bolts_left_over: lacking + car.loose_bolts.sum(found => Int(found.count)),
    ready: statuses.count(it => it is :ready),
    to_inspect: statuses.count(it => it is :awaits_inspection),
    parts_to_come: statuses.count(it => it is :awaits_part),
    pieces_missing: pieces.count(piece => piece.missing.piece),
    bolts_missing: pieces.sum(piece => Int(piece.missing.bolts)),
  }
}

pub spec fn has_bolts_left_over(car: Car) -> Bool {
  car.loose_bolts.size > 0 or any _, piece in car.teardown.pieces {
    piece.bolts_in is some(count) and count + piece.missing.bolts < piece.details.bolts
  }
}

pub spec fn has_anything_missing(car: Car) -> Bool {
  any _, piece in car.teardown.pieces { piece.missing.piece or piece.missing.bolts > 0 }
}

pub fn is_ready_to_sign_off(car: Car) -> Bool {
  // The harm: a screen calls a job ready, though nothing was put back or something is left.
  claim if result {
    car.teardown.pieces.size > 0 and car_checks.has_nothing_left(car)
  }

  car.stage is :reassembly
    and not car.teardown.pieces.is_empty()
    and car.loose_bolts.is_empty()
    and car.teardown.pieces.all((_, piece) => piece.is_done())
}
