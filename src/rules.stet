// What `State.rules` asks of each change to a car. These are worked out from the saved fields, and
// not by the helpers that the mutations use, so that one slip can't fool both.
import ./piece { Piece }

pub type Pieces = Map<Int, Piece>

// Every piece that has just gone on covers only pieces that are in place with all their bolts.
pub fn covers_only_bolted(before: Pieces, after: Pieces) -> Bool {
  after.all((_, under) => has_all_bolts(under) or not is_newly_covered(under, before, after))
}

// Whatever is under a piece that's on the car is done.
pub fn hides_nothing_unfinished(pieces: Pieces) -> Bool {
  pieces.all((_, under) => {
    has_all_bolts(under) or under.details.covered_by.all(cover => not is_on(pieces, cover))
  })
}

fn is_newly_covered(under: Piece, before: Pieces, after: Pieces) -> Bool {
  under.details.covered_by.any(cover => is_on(after, cover) and not is_on(before, cover))
}

fn is_on(pieces: Pieces, number: Int) -> Bool {
  pieces.get(number) is some(piece) and piece.bolts_in is not none
}

fn has_all_bolts(piece: Piece) -> Bool { piece.bolts_in == piece.details.bolts }
