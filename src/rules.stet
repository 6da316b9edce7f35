// What `State.rules` asks of each change to a car. These are worked out from the saved fields, and
// not by the helpers that the mutations use, so that one slip can't fool both.
import ./piece { Inspection, Piece }

pub type Pieces = Map<Int, Piece>

// Every piece that has just gone on covers only pieces that are in place with all their bolts.
pub fn covers_only_bolted(before: Pieces, after: Pieces) -> Bool {
  after.all((_, under) => has_all_bolts(under) or not is_newly_covered(under, before, after))
}

// No piece that has just gone on covers one that awaited inspection.
pub fn covers_nothing_awaited(before: Pieces, after: Pieces) -> Bool {
  after.all(
    (_, under) => under.inspection != :awaited or not is_newly_covered(under, before, after)
  )
}

// No piece has been marked or passed, and none has lost its mark. One may have lost its pass.
pub fn leaves_inspections(before: Pieces, after: Pieces) -> Bool {
  before.all((number, was) => was.inspection == :not_wanted or after.has(number))
    and after.all((number, now) => {
      was = inspection_of(before, number)
      now.inspection == was or (was == :passed and now.inspection == :awaited)
    })
}

// Whatever is under a piece that's on the car is done.
pub fn hides_nothing_unfinished(pieces: Pieces) -> Bool {
  pieces.all((_, under) => {
    is_finished(under) or under.details.covered_by.all(cover => not is_on(pieces, cover))
  })
}

fn is_newly_covered(under: Piece, before: Pieces, after: Pieces) -> Bool {
  under.details.covered_by.any(cover => is_on(after, cover) and not is_on(before, cover))
}

fn is_on(pieces: Pieces, number: Int) -> Bool {
  pieces.get(number) is some(piece) and piece.bolts_in is not none
}

fn has_all_bolts(piece: Piece) -> Bool { piece.bolts_in == piece.details.bolts }

fn is_finished(piece: Piece) -> Bool { has_all_bolts(piece) and piece.inspection != :awaited }

fn inspection_of(pieces: Pieces, number: Int) -> Inspection {
  pieces.get(number)?.inspection else :not_wanted
}
