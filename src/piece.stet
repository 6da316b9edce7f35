// One piece that came off a car.
import ../share/bolts { BoltCount }
import ../share/missing { Missing }
import ./tray_record { TrayName }

pub type PieceName = Text
  where not it.is_blank() and it.char_count() <= 60, "Name the piece, in up to 60 characters."

pub type Note = Text where it.char_count() <= 300, "Keep it to 300 characters."

pub type Remark = Text
  where not it.is_blank() and it.char_count() <= 200, "Say why, in up to 200 characters."

// What's written down as a piece comes off. `covered_by` has the numbers of the pieces that had to
// come off first.
pub data PieceDetails {
  name: PieceName,
  tray: TrayName,
  bolts: BoltCount,
  covered_by: List<Int> = [],
  note: Note = "",
}

pub type Inspection = not_wanted | awaited | passed

pub data Piece {
  details: PieceDetails,
  bolts_in: BoltCount? = none,  // It's none while the piece is in its tray.
  inspection: Inspection = :not_wanted,
  remark: Remark? = none,     // why the master sent it back
  awaits_part: Bool = false,  // whether a new one has to arrive before it can go back
  revision: Int = 0,          // This goes up with each change.
  missing: Missing = Missing {},
  missing_revision: Int = 0,  // This goes up when `missing` changes.
}
  where (bolts_in else 0) + missing.bolts <= details.bolts
    and (inspection != :passed or bolts_in == details.bolts)
    and (bolts_in is none or not missing.piece)

pub fn Piece.is_on(self) -> Bool { @bolts_in is not none }

// The bolts that aren't in yet, whether they're in its tray or missing.
pub fn Piece.bolts_out(self) -> Int { @details.bolts - (@bolts_in else 0) }

pub fn Piece.bolts_in_tray(self) -> Int { @bolts_out() - @missing.bolts }

// Whether a check of its tray asks if the piece itself is there.
pub fn Piece.is_looked_for(self) -> Bool { not @is_on() and not @awaits_part }

pub fn Piece.is_bolted(self) -> Bool { @is_on() and @bolts_out() == 0 }

// Whether other pieces may go on over it.
pub fn Piece.is_done(self) -> Bool { @is_bolted() and @inspection != :awaited }

// A pass is for the work that the master saw, so it doesn't outlast that.
pub fn Piece.lose_pass(edit self) {
  if @inspection is :passed { @inspection = :awaited }
}
