// One piece that came off a car.

pub type PieceName = Text
  where not it.is_blank() and it.char_count() <= 60, "Name the piece, in up to 60 characters."

pub type Tray = Text
  where not it.is_blank() and it.char_count() <= 12, "Name the tray, in up to 12 characters."

pub type BoltCount = Int where 0 <= it <= 99, "Enter a number of bolts from 0 to 99."
pub type Note = Text where it.char_count() <= 300, "Keep it to 300 characters."

// What's written down as a piece comes off. `covered_by` has the numbers of the pieces that had to
// come off first.
pub data PieceDetails {
  name: PieceName,
  tray: Tray,
  bolts: BoltCount,
  covered_by: List<Int> = [],
  note: Note = "",
}

pub data Piece { details: PieceDetails }
