// Marking a piece for the master to see, and his verdict on it.
part of teardown

pub fn Teardown.mark(edit self, number: Int) {
  var piece = @piece(number)
  if piece.inspection != :not_wanted {
    fail calls.invalid("{piece.details.name} is marked already.")
  }

  piece.inspection = :awaited
  @put(number, piece)
}

pub fn Teardown.call_off_inspection(edit self, number: Int) {
  piece = @marked_piece(number)
  @put(number, Piece { ..piece, inspection: :not_wanted, remark: none })
}

pub fn Teardown.pass(edit self, number: Int) {
  piece = @marked_piece(number)
  if not piece.is_bolted() {
    fail calls.invalid("{piece.details.name} isn't back on with all its bolts yet.")
  }

  @put(number, Piece { ..piece, inspection: :passed, remark: none })
}

// The piece has to be refitted, and then inspected again.
pub fn Teardown.send_back(edit self, number: Int, remark: Remark) {
  piece = @marked_piece(number)
  if not piece.is_on() {
    fail calls.invalid("{piece.details.name} is already in its tray.")
  }

  @put(number, Piece { ..piece, bolts_in: none, remark })
}

fn Teardown.marked_piece(self, number: Int) -> Piece {
  piece = @piece(number)
  if piece.inspection != :awaited {
    fail calls.invalid("{piece.details.name} isn't waiting for an inspection.")
  }

  piece
}
