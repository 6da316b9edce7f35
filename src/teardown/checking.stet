// Checking what's in a tray, and settling what a check didn't find.
part of teardown

// What a check found of one piece. `is_there` is none if that wasn't asked.
pub data Finding { number: Int, bolts: BoltCount, is_there: Bool? = none }

// Records what was found in a tray, and returns how many extra bolts it had.
pub fn Teardown.record_check(edit self, tray: Str, findings: [Finding], check: LastCheck) -> Int {
  claim every number: Int { @pieces.has(number) == (old @pieces).has(number) }
  claim every number, was in old @pieces { at_most_loses_more(was, @pieces[number]) }

  // The harm: a piece or a bolt wasn't found, and the record still has it in the tray.
  claim if succeeds {
    every found in findings { allows_for(@pieces[found.number], found) }
  }

  to_count = @pieces.filter_map((number, piece) => {
    if piece.details.tray == tray and not piece.is_bolted() { some(number) } else { none }
  })

  if findings.map(found => found.number).sorted() != to_count.sorted() {
    fail calls.invalid("Count the bolts of each piece in tray {tray}, once.")
  }

  var extra = 0
  for at, found in findings {
    invariant every number: Int { @pieces.has(number) == (old @pieces).has(number) }
    invariant every number, was in old @pieces { at_most_loses_more(was, @pieces[number]) }
    invariant every done in findings[..at] {
      @pieces.has(done.number) and allows_for(@pieces[done.number], done)
    }

    extra += @note_finding(found)
  }

  @set_last_check(tray, check)
  extra
}

// The piece stands as it did, and no less of it is missing.
spec fn at_most_loses_more(was: Piece, now: Piece) -> Bool {
  identical(now.details, was.details)
    and now.bolts_in == was.bolts_in
    and now.inspection == was.inspection
    and now.awaits_part == was.awaits_part
    and (now.missing.piece or not was.missing.piece)
    and now.missing.bolts >= was.missing.bolts
}

// Whatever of the piece wasn't found is on the car or missing.
spec fn allows_for(piece: Piece, found: Finding) -> Bool {
  (piece.bolts_in else 0) + piece.missing.bolts + found.bolts >= piece.details.bolts
    and (piece.missing.piece or found.is_there != false)
}

// Adds to what's missing of one piece, and returns how many extra bolts were found with it.
fn Teardown.note_finding(edit self, found: Finding) -> Int {
  piece = @piece(found.number)
  if (found.is_there is not none) != piece.is_looked_for() {
    fail calls.invalid("Say whether each piece is there, unless it's on or needs a new part.")
  }

  extra = max(0, found.bolts - piece.bolts_out())
  missing = Missing {
    piece: piece.missing.piece or found.is_there == false,
    bolts: max(piece.missing.bolts, piece.bolts_out() - found.bolts),
  }

  if missing != piece.missing { @set_missing(found.number, missing) }
  extra
}

// What's settled counts as in its tray again.
pub fn Teardown.settle(edit self, number: Int, settled: Missing) {
  piece = @piece(number)
  (name, missing) = (piece.details.name, piece.missing)
  if settled.is_nothing() { fail calls.invalid("Say what you're settling.") }
  if settled.piece and not missing.piece { fail calls.invalid("{name} itself isn't missing.") }
  if settled.bolts > missing.bolts {
    fail calls.invalid("{name} has {bolts_text(missing.bolts)} missing.", field: "bolts")
  }

  @set_missing(number, Missing {
    piece: missing.piece and not settled.piece,
    bolts: missing.bolts - settled.bolts,
  })
}

fn Teardown.set_missing(edit self, number: Int, missing: Missing) {
  piece = @piece(number)
  @put(number, Piece { ..piece, missing, missing_revision: piece.missing_revision + 1 })
}
