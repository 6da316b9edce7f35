// Where each piece stands, and a car's totals.
import ./teardown { Teardown }

pub type Status =
  | blocked         // It's in its tray, and something that it covers isn't done.
  | ready           // It's in its tray, and can go on now.
  | short_of_bolts  // It's on, and some of its bolts are left over.
  | awaits_inspection
  | done

pub fn status(teardown: Teardown, number: Int) -> Status {
  piece = teardown.piece(number)
  if piece.is_on() {
    if piece.is_done() {
      :done
    } else if piece.is_bolted() {
      :awaits_inspection
    } else {
      :short_of_bolts
    }
  } else {
    if teardown.unfinished_under(number).is_empty() { :ready } else { :blocked }
  }
}

// The bolts that came off are each in the car, in a tray with their piece, or left over.
pub data Tally { pieces: Int, pieces_on: Int, bolts: Int, bolts_in: Int, bolts_left_over: Int }

pub fn tally(teardown: Teardown) -> Tally {
  pieces = teardown.pieces.values()
  Tally {
    pieces: pieces.size,
    pieces_on: pieces.count(piece => piece.is_on()),
    bolts: pieces.sum(piece => Int(piece.details.bolts)),
    bolts_in: pieces.sum(piece => Int(piece.bolts_in else 0)),
    bolts_left_over: pieces.sum(piece => if piece.is_on() { piece.bolts_out() } else { 0 }),
  }
}
