// Phrases that several screens use.
import locale
import ../../src/car { Stage }
import ../../src/progress { Status }
import ../../src/worksheet { ShownPiece }

pub fn bolts(count: Int) -> Text {
  if count == 0 { "No bolts" } else { count.with_noun("bolt", "bolts") }
}

// Gives "Camshaft and Rocker cover".
pub fn names(pieces: [ShownPiece]) -> Text {
  locale.list(pieces.map(piece => Text(piece.details.name)))
}

pub table status(of: Status, during: Stage) -> Str {
  :awaits_part       | _           => "New part to come"
  :blocked           | _           => "In its tray"
  :ready             | :reassembly => "Can go back now"
  :ready             | _           => "Next in order"
  :short_of_bolts    | _           => "Bolts left over"
  :awaits_inspection | _           => "Waiting for the master"
  :done              | _           => "Back on"
}

// The look's class for a status's color.
pub table tone(of: Status) -> Literal {
  :awaits_part       => "on-order"
  :blocked           => "muted"
  :ready             => "primary"
  :short_of_bolts    => "danger"
  :awaits_inspection => "warning"
  :done              => "success"
}

pub table stage(of: Stage) -> Str {
  :teardown   => "Being stripped"
  :reassembly => "Going back together"
  :signed_off => "Signed off"
  :abandoned  => "Closed unfinished"
}
