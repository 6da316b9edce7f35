// What rules.stet asks of each change to a car. These are worked out from the saved fields, and
// not by the helpers that the mutations use, so that one slip can't fool both.
import ../share/spelling { name_key }
import ./car { Car }
import ./piece { Inspection, Piece }

pub type Pieces = Map<Int, Piece>

// Every piece that has just gone on covers only pieces that are in place with all their bolts.
pub fn covers_only_bolted(before: Pieces, after: Pieces) -> Bool {
  after.all((_, under) => has_all_bolts(under) or not is_newly_covered(under, before, after))
}

// No piece that has just gone on covers one that awaited inspection.
pub fn covers_nothing_awaited(before: Pieces, after: Pieces) -> Bool {
  after.all(
    (_, under) => under.inspection != :awaited or not is_newly_covered(under, before, after)
  )
}

// Every piece that's on was on already, with just as many bolts in.
pub fn refits_nothing(before: Pieces, after: Pieces) -> Bool {
  after.all((number, now) => now.bolts_in is none or now.bolts_in == before.get(number)?.bolts_in)
}

// No piece that has just gone on needed a new part, or needs one still.
pub fn refits_nothing_awaiting_part(before: Pieces, after: Pieces) -> Bool {
  after.all((number, now) => {
    if now.bolts_in is none or is_on(before, number) { return true }
    not now.awaits_part and before.get(number)?.awaits_part != true
  })
}

// Every piece that was on is still recorded, and is in its tray or has at least as many bolts in.
pub fn keeps_what_is_on(before: Pieces, after: Pieces) -> Bool {
  before.all((number, was) => {
    count = was.bolts_in else return true
    after.get(number) is some(now) and (now.bolts_in else count) >= count
  })
}

// A passed piece was already marked and fully bolted, with the count that it has now. One that was
// passed with another count awaits inspection again.
pub fn passes_only_what_was_seen(before: Pieces, after: Pieces) -> Bool {
  after.all((number, now) => {
    was = before.get(number) else return now.inspection != :passed
    is_recounted = now.details.bolts != was.details.bolts
    if was.inspection == :passed and is_recounted { return now.inspection == :awaited }
    now.inspection != :passed
      or (was.inspection != :not_wanted and has_all_bolts(was) and not is_recounted)
  })
}

// No piece has been marked or passed, and none has lost its mark. One may have lost its pass.
pub fn leaves_inspections(before: Pieces, after: Pieces) -> Bool {
  before.all((number, was) => was.inspection == :not_wanted or after.has(number))
    and after.all((number, now) => {
      was = inspection_of(before, number)
      now.inspection == was or (was == :passed and now.inspection == :awaited)
    })
}

// Every piece is still there, with as many bolts, and under all that it was.
pub fn keeps_record(before: Pieces, after: Pieces) -> Bool {
  before.all((number, was) => {
    after.get(number) is some(now)
      and now.details.bolts == was.details.bolts
      and keeps_covers(was, now)
  })
}

// A marked piece keeps its name, and stays under all that it was. So does every piece that covers
// another, so nothing further out can go on sooner either.
pub fn keeps_inspections_in_the_way(before: Pieces, after: Pieces) -> Bool {
  before.all((number, was) => {
    if not is_marked_or_a_cover(before, number) { return true }
    now = after.get(number) else return false
    now.details.name == was.details.name and keeps_covers(was, now)
  })
}

// Every piece that was marked or covered another is still there, with at least as many bolts.
pub fn keeps_bolts_relied_on(before: Pieces, after: Pieces) -> Bool {
  before.all((number, was) => {
    (after.get(number) is some(now) and now.details.bolts >= was.details.bolts)
      or not is_marked_or_a_cover(before, number)
  })
}

// Every piece has the name that it had, or else one that no other piece has. An earlier release may
// have saved two with one name.
pub fn repeats_no_name(before: Pieces, after: Pieces) -> Bool {
  after.all((number, now) => {
    if before.get(number) is some(was) and has_same_name(was, now) { return true }
    after.all((other_number, other) => other_number == number or not has_same_name(other, now))
  })
}

// Nothing that was missing, or is now, is on the car.
pub fn refits_nothing_missing(before: Pieces, after: Pieces) -> Bool {
  after.all((number, now) => {
    count = now.bolts_in else return true
    if before.get(number) is some(was) and not has_at_hand(was, count) { return false }
    has_at_hand(now, count)
  })
}

// Whatever was missing still is.
pub fn keeps_what_is_missing(before: Pieces, after: Pieces) -> Bool {
  before.all((number, was) => {
    now = after.get(number) else return has_nothing_missing(was)
    (now.missing.piece or not was.missing.piece) and now.missing.bolts >= was.missing.bolts
  })
}

// Every piece that had something missing is still there, with the same bolt count.
pub fn keeps_counts_while_missing(before: Pieces, after: Pieces) -> Bool {
  before.all(
    (number, was) => has_nothing_missing(was) or has_count(after, number, was.details.bolts)
  )
}

// Every piece is still there, with the same bolt count.
pub fn keeps_counts(before: Pieces, after: Pieces) -> Bool {
  before.all((number, was) => has_count(after, number, was.details.bolts))
}

// No tray has a last check that it didn't have.
pub fn records_no_check(before: Car, after: Car) -> Bool {
  after.teardown.trays.all((name, now) => {
    now.last_check is none or now.last_check == before.teardown.trays.get(name)?.last_check
  })
}

pub fn has_nothing_left(car: Car) -> Bool {
  car.loose_bolts.size == 0
    and car.teardown.pieces.all((_, piece) => is_finished(piece) and has_nothing_missing(piece))
}

pub fn is_open(car: Car) -> Bool { car.stage == :teardown or car.stage == :reassembly }

pub fn is_past_teardown(car: Car) -> Bool {
  if is_open(car) { car.stage == :reassembly } else { not car.was_closed_in_teardown }
}

// `order` has every piece, and has each before all that cover it.
pub fn is_workable(pieces: Pieces, order: [Int]) -> Bool {
  var turns = Map<Int, Int>()
  for turn, number in order { turns[number] = turn }
  pieces.all((number, piece) => {
    turn = turns.get(number) else return false
    piece.details.covered_by.all(cover => turns.get(cover) is some(later) and later > turn)
  })
}

// Whatever is under a piece that's on the car is done.
pub fn hides_nothing_unfinished(pieces: Pieces) -> Bool {
  pieces.all((_, under) => {
    is_finished(under) or under.details.covered_by.all(cover => not is_on(pieces, cover))
  })
}

fn is_newly_covered(under: Piece, before: Pieces, after: Pieces) -> Bool {
  under.details.covered_by.any(cover => is_on(after, cover) and not is_on(before, cover))
}

fn is_marked_or_a_cover(pieces: Pieces, number: Int) -> Bool {
  inspection_of(pieces, number) != :not_wanted
    or pieces.any((_, under) => under.details.covered_by.has(number))
}

fn keeps_covers(was: Piece, now: Piece) -> Bool {
  was.details.covered_by.all(cover => now.details.covered_by.has(cover))
}

// This is asked of every piece in each change, so it first tries without working out the keys.
fn has_same_name(a: Piece, b: Piece) -> Bool {
  a.details.name == b.details.name or name_key(a.details.name) == name_key(b.details.name)
}

fn is_on(pieces: Pieces, number: Int) -> Bool {
  pieces.get(number) is some(piece) and piece.bolts_in is not none
}

fn has_count(pieces: Pieces, number: Int, bolts: Int) -> Bool {
  pieces.get(number) is some(piece) and piece.details.bolts == bolts
}

fn has_nothing_missing(piece: Piece) -> Bool {
  not piece.missing.piece and piece.missing.bolts == 0
}

// Whether the piece could be on with this many bolts, using nothing that's missing.
fn has_at_hand(piece: Piece, bolts: Int) -> Bool {
  not piece.missing.piece
    and (piece.missing.bolts == 0 or bolts + piece.missing.bolts <= piece.details.bolts)
}

fn has_all_bolts(piece: Piece) -> Bool { piece.bolts_in == piece.details.bolts }

fn is_finished(piece: Piece) -> Bool { has_all_bolts(piece) and piece.inspection != :awaited }

fn inspection_of(pieces: Pieces, number: Int) -> Inspection {
  pieces.get(number)?.inspection else :not_wanted
}
