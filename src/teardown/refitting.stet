// Putting a piece back on, taking it off again, and waiting for its new part.
part of teardown

// Puts a piece on with this many of its bolts, or brings one that's on up to that many.
pub fn Teardown.refit(edit self, number: Int, bolts_in: BoltCount) {
  // The harm: nothing is covered while it's off, loose or yet to be seen by the master.
  claim if succeeds {
    every _, under in old @pieces {
      if under.details.covered_by.has(number) {
        under.bolts_in == under.details.bolts and under.inspection != :awaited
      }
    }
  }

  var piece = @piece(number)
  PieceDetails { name, bolts, .. } = copy piece.details
  if @unfinished_under(number).first() is some(under) {
    fail calls.invalid(why_not_covered(under, name))
  }

  if piece.missing.piece {
    fail calls.invalid("{name} is missing. The master has to settle that first.")
  }

  if piece.awaits_part {
    fail calls.invalid("The new part for {name} hasn't arrived yet.")
  }

  if bolts_in > bolts { fail calls.invalid("{name} only had {bolts_text(bolts)}.") }
  if bolts_in > bolts - piece.missing.bolts {
    most = bolts_text(bolts - piece.missing.bolts)
    fail calls.invalid("{name} can only have {most} in until the master settles what's missing.")
  }

  if piece.bolts_in is some(already) and bolts_in <= already {
    fail calls.invalid("{name} already has {bolts_text(already)} in.")
  }

  piece.bolts_in = bolts_in
  @put(number, piece)
}

fn why_not_covered(under: Piece, cover: Str) -> Text {
  name = under.details.name
  if not under.is_on() { return "{name} has to go back on before {cover}." }
  if under.is_bolted() {
    return "The master has to pass {name} before {cover} covers it."
  }

  "{name} needs {under.bolts_out().with_noun("more bolt", "more bolts")} before {cover} covers it."
}

// Returns a piece to its tray, with all its bolts.
pub fn Teardown.take_off(edit self, number: Int) {
  var piece = @piece(number)
  if not piece.is_on() {
    fail calls.invalid("{piece.details.name} is already in its tray.")
  }

  piece.lose_pass()
  piece.bolts_in = none
  @put(number, piece)
}

pub fn Teardown.set_awaits_part(edit self, number: Int, awaits_part: Bool) {
  piece = @piece(number)
  if piece.is_on() {
    fail calls.invalid("{piece.details.name} is back on. Take it off first.")
  }

  @put(number, Piece { ..piece, awaits_part })
}
