// Recording a piece as it comes off, and correcting or deleting its record.
part of teardown

// A whole engine has about a third as many. The limit keeps a car's row small.
const max_pieces = 400

// Adds a piece that has just come off, and returns its number.
pub fn Teardown.record(edit self, details: PieceDetails) -> Int {
  if @pieces.size >= max_pieces {
    fail calls.invalid("A car can have {max_pieces} pieces at most. Record small ones together.")
  }

  @check_name_is_free(details.name)
  @check_covers_exist(details)
  number = @last_number + 1
  if @pieces.has(number) { panic("a number is never used again") }
  @put(number, Piece { details })
  @last_number = number
  number
}

pub fn Teardown.correct(edit self, number: Int, details: PieceDetails) {
  var piece = @piece(number)
  if name_key(details.name) != name_key(piece.details.name) { @check_name_is_free(details.name) }
  @check_covers_exist(details)
  if details.bolts != piece.details.bolts and not piece.missing.is_nothing() {
    fail calls.invalid(why_settle_first(piece), field: "bolts")
  }

  if piece.bolts_in is some(count) and count > details.bolts {
    fail calls.invalid(
      "It has {bolts_text(count)} in. Take it off to lower the count.",
      field: "bolts",
    )
  }

  if details.bolts != piece.details.bolts { piece.lose_pass() }
  piece.details = details
  @put(number, piece)
  if order.for_putting_back(self).size != @pieces.size {
    fail calls.invalid("A piece can't be under one that it covers, or neither could go back first.")
  }
}

// The worksheet asks this of every piece, so the test that looks at them all comes last.
pub fn Teardown.is_deletable(self, number: Int, piece: Piece) -> Bool {
  not piece.is_on() and piece.missing.is_nothing() and not @covers_something(number)
}

// For a piece that was recorded by mistake.
pub fn Teardown.delete(edit self, number: Int) {
  piece = @piece(number)
  if not @is_deletable(number, piece) { fail calls.invalid(@why_not_deleted(number, piece)) }
  @pieces.swap_remove(number)
  @revise_tray(piece.details.tray)
}

fn Teardown.why_not_deleted(self, number: Int, piece: Piece) -> Text {
  name = piece.details.name
  if piece.is_on() { return "{name} is back on the car, so it can't be deleted." }
  if @covers_something(number) {
    return "Other pieces are recorded as under {name}. Correct those first."
  }

  why_settle_first(piece)
}

fn why_settle_first(piece: Piece) -> Text {
  "The master has to settle what's missing of {piece.details.name} first."
}

fn Teardown.check_name_is_free(self, name: Str) {
  claim succeeds == every _, other in @pieces { name_key(other.details.name) != name_key(name) }

  key = name_key(name)
  for _, other in @pieces {
    if name_key(other.details.name) == key {
      fail calls.invalid(why_name_is_taken(other.details), field: "name")
    }
  }
}

fn why_name_is_taken(other: PieceDetails) -> Text {
  "This job already has “{other.name}”, recorded in tray {other.tray}. "
    + "Number pieces that are alike, as in “Injector 1” and “Injector 2”."
}

fn Teardown.check_covers_exist(self, details: PieceDetails) {
  if not details.covered_by.all(number => @pieces.has(number)) {
    fail calls.invalid("A piece that you chose is no longer in this car's record.")
  }
}
