// Phrases that several screens use.
import locale
import ../../share/bolts { bolts_text }
import ../../share/missing { Missing }
import ../../src/car { Stage }
import ../../src/progress { Status, Tally }
import ../../src/worksheet { ShownPiece }

pub fn bolts(count: Int) -> Text {
  if count == 0 { "No bolts" } else { bolts_text(count) }
}

// Gives "Piece and 2 bolts missing", or none if nothing is.
pub fn missing(of: Missing) -> Text? {
  if of.bolts == 0 {
    return if of.piece { some("Piece missing") } else { none }
  }

  if of.piece { "Piece and {bolts(of.bolts)} missing" } else { "{bolts(of.bolts)} missing" }
}

// The same for a whole car, as in "1 piece and 2 bolts missing".
pub fn all_missing(tally: Tally) -> Text? {
  var parts = List<Text>()
  if tally.pieces_missing > 0 {
    parts.push(tally.pieces_missing.with_noun("piece", "pieces"))
  }

  if tally.bolts_missing > 0 { parts.push(bolts(tally.bolts_missing)) }
  if parts.is_empty() { none } else { some("{parts.join(" and ")} missing") }
}

// Gives "Camshaft and Rocker cover".
pub fn names(pieces: [ShownPiece]) -> Text {
  locale.list(pieces.map(piece => Text(piece.details.name)))
}

pub table status(of: Status, during: Stage) -> Str {
  :awaits_part       | _           => "New part to come"
  :missing           | _           => "Missing"
  :blocked           | _           => "In its tray"
  :ready             | :reassembly => "Can go back now"
  :ready             | _           => "Next in order"
  :short_of_bolts    | _           => "Bolts left over"
  :bolts_missing     | _           => "On, with bolts missing"
  :awaits_inspection | _           => "Waiting for the master"
  :done              | _           => "Back on"
}

// The look's class for a status's color.
pub table tone(of: Status) -> Literal {
  :awaits_part       => "on-order"
  :missing           => "danger"
  :blocked           => "muted"
  :ready             => "primary"
  :short_of_bolts    => "danger"
  :bolts_missing     => "danger"
  :awaits_inspection => "warning"
  :done              => "success"
}

pub table stage(of: Stage) -> Str {
  :teardown   => "Being stripped"
  :reassembly => "Going back together"
  :signed_off => "Signed off"
  :abandoned  => "Closed unfinished"
}
