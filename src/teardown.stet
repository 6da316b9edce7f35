// All the pieces that came off one car, and what can be done to them. Nothing here knows who is
// asking, which is up to access.stet.
import calls
import ./piece { Piece, PieceDetails }

// A whole engine has about a third as many. The limit keeps a car's row small.
const max_pieces = 400

// Pieces are numbered from 1 as they come off, and a number is never used again.
pub data Teardown { pieces: Map<Int, Piece> = Map(), last_number: Int = 0 }

// Adds a piece that has just come off, and returns its number.
pub fn Teardown.record(edit self, details: PieceDetails) -> Int {
  if @pieces.size >= max_pieces {
    fail calls.invalid("A car can have {max_pieces} pieces at most. Record small ones together.")
  }

  @check_covers_exist(details)
  number = @last_number + 1
  if @pieces.has(number) { panic("a number is never used again") }
  @pieces[number] = Piece { details }
  @last_number = number
  number
}

fn Teardown.check_covers_exist(self, details: PieceDetails) {
  if not details.covered_by.all(number => @pieces.has(number)) {
    fail calls.invalid("A piece that you chose is no longer in this car's record.")
  }
}
