// All the pieces that came off one car. What can be done to them is in the parts, in teardown/.
// Nothing here knows who is asking, which is up to access.stet.
part teardown/recording
part teardown/refitting
part teardown/inspecting
part teardown/storing
part teardown/checking

import calls
import ../share/bolts { BoltCount, bolts_text }
import ../share/missing { Missing }
import ../share/spelling { name_key }
import ./order
import ./piece { Piece, PieceDetails, Remark }
import ./tray_record { LastCheck, TrayPlace, TrayRecord }

// Pieces are numbered from 1 as they come off, and a number is never used again.
pub data Teardown {
  pieces: Map<Int, Piece> = Map(),
  last_number: Int = 0,

  // Only storing.stet changes these two.
  trays: Map<Text, TrayRecord> = Map(),  // By name. One that isn't here has a blank record.
  last_tray_revision: Int = 0,           // This outlasts a tray, so no revision is used again.
}

pub fn Teardown.piece(self, number: Int) -> Piece {
  @pieces.get(number) else fail calls.not_found("That piece is no longer in this car's record.")
}

pub fn Teardown.name_of(self, number: Int) -> Text { @piece(number).details.name }

pub fn Teardown.is_on(self, number: Int) -> Bool {
  @pieces.get(number) is some(piece) and piece.is_on()
}

// The pieces that have to be done before this one can go on.
pub fn Teardown.unfinished_under(self, number: Int) -> List<Piece> {
  claim result.is_empty()
    == every _, under in @pieces { under.is_done() or not under.details.covered_by.has(number) }

  @pieces.values().filter(under => under.details.covered_by.has(number) and not under.is_done())
}

pub fn Teardown.covers_something(self, number: Int) -> Bool {
  @pieces.any((_, under) => under.details.covered_by.has(number))
}

// Every change to a piece but deleting it ends here. This refuses one that would leave unfinished
// work out of sight, raises the piece's revision, and has its trays' records brought up to date.
fn Teardown.put(edit self, number: Int, take piece: Piece) {
  if not piece.is_done() and piece.details.covered_by.first_where(it => @is_on(it)) is some(cover) {
    fail calls.invalid("{@name_of(cover)} is back on, and covers this piece. Take that off first.")
  }

  piece.revision += 1
  earlier = @pieces.get(number).map(it => copy it)
  @pieces[number] = piece
  @revise_trays(earlier, piece)
}
