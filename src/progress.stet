// Where each piece stands, and a car's totals.
import ./car { Car }
import ./car_checks
import ./teardown { Teardown }

pub type Status =
  | awaits_part        // It can't go back until a new one arrives.
  | blocked            // It's in its tray, and something that it covers isn't done.
  | ready              // It's in its tray, and can go on now.
  | short_of_bolts     // It's on, and some of its bolts are left over.
  | awaits_inspection  // It's on with all its bolts, for the master to see.
  | done

pub fn status(teardown: Teardown, number: Int) -> Status {
  piece = teardown.piece(number)
  if piece.is_done() { return :done }
  if piece.is_bolted() { return :awaits_inspection }
  if piece.is_on() { return :short_of_bolts }
  if piece.awaits_part { return :awaits_part }
  if teardown.unfinished_under(number).is_empty() { :ready } else { :blocked }
}

// The page's "Can go back now" is never wrong, and leaves nothing out.
pub fn ready_means_accepted(edit teardown: Teardown, number: Int) -> Bool fails nothing {
  claim result

  piece = teardown.pieces.get(number) else return true
  if piece.is_on() or not car_checks.hides_nothing_unfinished(teardown.pieces) { return true }
  bolts = piece.details.bolts
  is_ready = (status(teardown, number) catch _ { return false }) is :ready
  teardown.refit(number, bolts) catch _ { return not is_ready }
  is_ready
}

// The bolts that are left over are those that a refitted piece lacks, and any that were found
// loose.
pub data Tally {
  pieces: Int,
  pieces_on: Int,
  bolts: Int,
  bolts_in: Int,
  bolts_left_over: Int,
  ready: Int,
  to_inspect: Int,
  parts_to_come: Int,
}

pub fn tally(car: Car) -> Tally {
  pieces = car.teardown.pieces.values()
  statuses = car.teardown.pieces.keys().map(number => status(car.teardown, number))
  lacking = pieces.sum(piece => if piece.is_on() { piece.bolts_out() } else { 0 })
  Tally {
    pieces: pieces.size,
    pieces_on: pieces.count(piece => piece.is_on()),
    bolts: pieces.sum(piece => Int(piece.details.bolts)),
    bolts_in: pieces.sum(piece => Int(piece.bolts_in else 0)),
    bolts_left_over: lacking + car.loose_bolts.sum(found => Int(found.count)),
    ready: statuses.count(it => it is :ready),
    to_inspect: statuses.count(it => it is :awaits_inspection),
    parts_to_come: statuses.count(it => it is :awaits_part),
  }
}

pub fn is_ready_to_sign_off(car: Car) -> Bool {
  car.stage is :reassembly
    and car.loose_bolts.is_empty()
    and car.teardown.pieces.all((_, piece) => piece.is_done())
}
