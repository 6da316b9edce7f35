// All the pieces that came off one car, and what can be done to them. Nothing here knows who is
// asking, which is up to access.stet.
import calls
import ../share/spelling { name_key }
import ./order
import ./piece { BoltCount, Missing, Piece, PieceDetails, Remark }
import ./tray { Finding, LastCheck, TrayRecord }

// A whole engine has about a third as many. The limit keeps a car's row small.
const max_pieces = 400

// Pieces are numbered from 1 as they come off, and a number is never used again.
pub data Teardown {
  pieces: Map<Int, Piece> = Map(),
  last_number: Int = 0,
  trays: Map<Text, TrayRecord> = Map(),  // By name. One that isn't here has a blank record.
  last_tray_revision: Int = 0,           // This outlasts a tray, so no revision is used again.
}

pub fn Teardown.piece(self, number: Int) -> Piece {
  @pieces.get(number) else fail calls.not_found("That piece is no longer in this car's record.")
}

pub fn Teardown.name_of(self, number: Int) -> Text { @piece(number).details.name }

pub fn Teardown.tray(self, name: Str) -> TrayRecord {
  if not @has_tray(name) {
    fail calls.not_found("No piece is recorded in tray {name} now.")
  }

  @trays.get(name) else TrayRecord {}
}

fn Teardown.has_tray(self, name: Str) -> Bool {
  @pieces.any((_, piece) => piece.details.tray == name)
}

pub fn Teardown.is_on(self, number: Int) -> Bool {
  @pieces.get(number) is some(piece) and piece.is_on()
}

// The pieces that have to be done before this one can go on.
pub fn Teardown.unfinished_under(self, number: Int) -> List<Piece> {
  claim result.is_empty()
    == every _, under in @pieces { under.is_done() or not under.details.covered_by.has(number) }

  @pieces.values().filter(under => under.details.covered_by.has(number) and not under.is_done())
}

pub fn Teardown.covers_something(self, number: Int) -> Bool {
  @pieces.any((_, under) => under.details.covered_by.has(number))
}

// Adds a piece that has just come off, and returns its number.
pub fn Teardown.record(edit self, details: PieceDetails) -> Int {
  if @pieces.size >= max_pieces {
    fail calls.invalid("A car can have {max_pieces} pieces at most. Record small ones together.")
  }

  @check_name_is_free(details.name)
  @check_covers_exist(details)
  number = @last_number + 1
  if @pieces.has(number) { panic("a number is never used again") }
  @put(number, Piece { details })
  @last_number = number
  number
}

pub fn Teardown.correct(edit self, number: Int, details: PieceDetails) {
  var piece = @piece(number)
  if name_key(details.name) != name_key(piece.details.name) { @check_name_is_free(details.name) }
  @check_covers_exist(details)
  if details.bolts != piece.details.bolts and not piece.missing.is_nothing() {
    fail calls.invalid(why_settle_first(piece), field: "bolts")
  }

  if piece.bolts_in is some(count) and count > details.bolts {
    fail calls.invalid(
      "It has {bolts_text(count)} in. Take it off to lower the count.",
      field: "bolts",
    )
  }

  if details.bolts != piece.details.bolts { piece.lose_pass() }
  piece.details = details
  @put(number, piece)
  if order.for_putting_back(self).size != @pieces.size {
    fail calls.invalid("A piece can't be under one that it covers, or neither could go back first.")
  }
}

// For a piece that was recorded by mistake.
pub fn Teardown.delete(edit self, number: Int) {
  piece = @piece(number)
  name = piece.details.name
  if piece.is_on() {
    fail calls.invalid("{name} is back on the car, so it can't be deleted.")
  }

  if @covers_something(number) {
    fail calls.invalid("Other pieces are recorded as under {name}. Correct those first.")
  }

  if not piece.missing.is_nothing() { fail calls.invalid(why_settle_first(piece)) }
  @pieces.swap_remove(number)
  @note_change_in(piece.details.tray)
}

fn why_settle_first(piece: Piece) -> Text {
  "The master has to settle what's missing of {piece.details.name} first."
}

fn Teardown.check_name_is_free(self, name: Str) {
  claim succeeds == every _, other in @pieces { name_key(other.details.name) != name_key(name) }

  key = name_key(name)
  for _, other in @pieces {
    if name_key(other.details.name) == key {
      fail calls.invalid(why_name_is_taken(other.details), field: "name")
    }
  }
}

fn why_name_is_taken(other: PieceDetails) -> Text {
  "This job already has “{other.name}”, recorded in tray {other.tray}. "
    + "Number pieces that are alike, as in “Injector 1” and “Injector 2”."
}

fn Teardown.check_covers_exist(self, details: PieceDetails) {
  if not details.covered_by.all(number => @pieces.has(number)) {
    fail calls.invalid("A piece that you chose is no longer in this car's record.")
  }
}

// Puts a piece on with this many of its bolts, or brings one that's on up to that many.
pub fn Teardown.refit(edit self, number: Int, bolts_in: BoltCount) {
  // The harm: nothing is covered while it's loose, missing or yet to be seen by the master.
  claim if succeeds {
    every _, under in old @pieces {
      if under.details.covered_by.has(number) {
        under.bolts_in == under.details.bolts and under.inspection != :awaited
      }
    }
  }

  var piece = @piece(number)
  PieceDetails { name, bolts, .. } = copy piece.details
  if @unfinished_under(number).first() is some(under) {
    fail calls.invalid(why_not_covered(under, name))
  }

  if piece.missing.piece {
    fail calls.invalid("{name} is missing. The master has to settle that first.")
  }

  if piece.awaits_part {
    fail calls.invalid("The new part for {name} hasn't arrived yet.")
  }

  if bolts_in > bolts { fail calls.invalid("{name} only had {bolts_text(bolts)}.") }
  if bolts_in > bolts - piece.missing.bolts {
    most = bolts_text(bolts - piece.missing.bolts)
    fail calls.invalid("{name} can only have {most} in until the master settles what's missing.")
  }

  if piece.bolts_in is some(already) and bolts_in <= already {
    fail calls.invalid("{name} already has {bolts_text(already)} in.")
  }

  piece.bolts_in = bolts_in
  @put(number, piece)
}

fn why_not_covered(under: Piece, cover: Str) -> Text {
  name = under.details.name
  if not under.is_on() { return "{name} has to go back on before {cover}." }
  if under.is_bolted() {
    return "The master has to pass {name} before {cover} covers it."
  }

  "{name} needs {under.bolts_out().with_noun("more bolt", "more bolts")} before {cover} covers it."
}

fn bolts_text(count: Int) -> Text { count.with_noun("bolt", "bolts") }

// Returns a piece to its tray, with all its bolts.
pub fn Teardown.take_off(edit self, number: Int) {
  var piece = @piece(number)
  if not piece.is_on() {
    fail calls.invalid("{piece.details.name} is already in its tray.")
  }

  piece.lose_pass()
  piece.bolts_in = none
  @put(number, piece)
}

pub fn Teardown.set_awaits_part(edit self, number: Int, awaits_part: Bool) {
  piece = @piece(number)
  if piece.is_on() {
    fail calls.invalid("{piece.details.name} is back on. Take it off first.")
  }

  @put(number, Piece { ..piece, awaits_part })
}

pub fn Teardown.mark(edit self, number: Int) {
  var piece = @piece(number)
  if piece.inspection != :not_wanted {
    fail calls.invalid("{piece.details.name} is marked already.")
  }

  piece.inspection = :awaited
  @put(number, piece)
}

pub fn Teardown.call_off_inspection(edit self, number: Int) {
  piece = @marked_piece(number)
  @put(number, Piece { ..piece, inspection: :not_wanted, remark: none })
}

pub fn Teardown.pass(edit self, number: Int) {
  piece = @marked_piece(number)
  if not piece.is_bolted() {
    fail calls.invalid("{piece.details.name} isn't back on with all its bolts yet.")
  }

  @put(number, Piece { ..piece, inspection: :passed, remark: none })
}

// The piece has to be refitted, and then inspected again.
pub fn Teardown.send_back(edit self, number: Int, remark: Remark) {
  piece = @marked_piece(number)
  if not piece.is_on() {
    fail calls.invalid("{piece.details.name} is already in its tray.")
  }

  @put(number, Piece { ..piece, bolts_in: none, remark })
}

fn Teardown.marked_piece(self, number: Int) -> Piece {
  piece = @piece(number)
  if piece.inspection != :awaited {
    fail calls.invalid("{piece.details.name} isn't waiting for an inspection.")
  }

  piece
}

// Records what was found in a tray, and returns how many extra bolts it had.
pub fn Teardown.check(edit self, tray: Str, findings: [Finding], check: LastCheck) -> Int {
  claim every number: Int { @pieces.has(number) == (old @pieces).has(number) }
  claim every number, was in old @pieces { at_most_loses_more(was, @pieces[number]) }

  // The harm: a piece or a bolt wasn't found, and the record still has it in the tray.
  claim if succeeds {
    every found in findings { allows_for(@pieces[found.number], found) }
  }

  to_count = @pieces.filter_map((number, piece) => {
    if piece.details.tray == tray and not piece.is_bolted() { some(number) } else { none }
  })

  if findings.map(found => found.number).sorted() != to_count.sorted() {
    fail calls.invalid("Count the bolts of each piece in tray {tray}, once.")
  }

  var extra = 0
  for at, found in findings {
    invariant every number: Int { @pieces.has(number) == (old @pieces).has(number) }
    invariant every number, was in old @pieces { at_most_loses_more(was, @pieces[number]) }
    invariant every done in findings[..at] {
      @pieces.has(done.number) and allows_for(@pieces[done.number], done)
    }

    extra += @note_finding(found)
  }

  @trays[tray] = TrayRecord { ..@tray(tray), last_check: check }
  extra
}

// The piece stands as it did, and no less of it is missing.
spec fn at_most_loses_more(was: Piece, now: Piece) -> Bool {
  identical(now.details, was.details)
    and now.bolts_in == was.bolts_in
    and now.inspection == was.inspection
    and now.awaits_part == was.awaits_part
    and (now.missing.piece or not was.missing.piece)
    and now.missing.bolts >= was.missing.bolts
}

// Whatever of the piece wasn't found is on the car or missing.
spec fn allows_for(piece: Piece, found: Finding) -> Bool {
  (piece.bolts_in else 0) + piece.missing.bolts + found.bolts >= piece.details.bolts
    and (piece.missing.piece or found.is_there != false)
}

// Adds to what's missing of one piece, and returns how many extra bolts were found with it.
fn Teardown.note_finding(edit self, found: Finding) -> Int {
  piece = @piece(found.number)
  if (found.is_there is not none) != piece.is_looked_for() {
    fail calls.invalid("Say whether each piece is there, unless it's on or needs a new part.")
  }

  extra = max(0, found.bolts - piece.bolts_out())
  missing = Missing {
    piece: piece.missing.piece or found.is_there == false,
    bolts: max(piece.missing.bolts, piece.bolts_out() - found.bolts),
  }

  if missing != piece.missing { @set_missing(found.number, missing) }
  extra
}

// What's settled counts as in its tray again.
pub fn Teardown.settle(edit self, number: Int, settled: Missing) {
  piece = @piece(number)
  (name, missing) = (piece.details.name, piece.missing)
  if settled.is_nothing() { fail calls.invalid("Say what you're settling.") }
  if settled.piece and not missing.piece { fail calls.invalid("{name} itself isn't missing.") }
  if settled.bolts > missing.bolts {
    fail calls.invalid("{name} has {bolts_text(missing.bolts)} missing.", field: "bolts")
  }

  @set_missing(number, Missing {
    piece: missing.piece and not settled.piece,
    bolts: missing.bolts - settled.bolts,
  })
}

fn Teardown.set_missing(edit self, number: Int, missing: Missing) {
  piece = @piece(number)
  @put(number, Piece { ..piece, missing, missing_revision: piece.missing_revision + 1 })
}

// Every change to a piece ends here, so none can leave unfinished work out of sight.
fn Teardown.put(edit self, number: Int, take piece: Piece) {
  if not piece.is_done() and piece.details.covered_by.first_where(it => @is_on(it)) is some(cover) {
    fail calls.invalid("{@name_of(cover)} is back on, and covers this piece. Take that off first.")
  }

  piece.revision += 1
  earlier = @pieces.get(number).map(it => copy it)
  @pieces[number] = piece
  if earlier is some(was) {
    if is_checked_alike(was, piece) { return }
    if was.details.tray != piece.details.tray { @note_change_in(was.details.tray) }
  }

  @note_change_in(piece.details.tray)
}

// Whether a check should find the same of both, in the same tray.
fn is_checked_alike(a: Piece, b: Piece) -> Bool {
  a.details.tray == b.details.tray
    and a.details.bolts == b.details.bolts
    and a.bolts_in == b.bolts_in
    and a.awaits_part == b.awaits_part
    and a.missing == b.missing
}

// A tray that no piece is recorded in any longer is forgotten.
fn Teardown.note_change_in(edit self, tray: Str) {
  if @has_tray(tray) {
    @last_tray_revision += 1
    @trays.get_or_insert(tray, TrayRecord {}).revision = @last_tray_revision
  } else {
    @trays.swap_remove(tray)
  }
}
