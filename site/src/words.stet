// Phrases that several screens use.
import locale
import ../../src/worksheet { Worksheet }

pub fn bolts(count: Int) -> Text {
  if count == 0 { "No bolts" } else { count.with_noun("bolt", "bolts") }
}

// Gives "Camshaft and Rocker cover" for those pieces' numbers.
pub fn piece_names(car: Worksheet, numbers: [Int]) -> Text {
  named = car.pieces.filter(piece => numbers.has(piece.number))
  locale.list(named.map(piece => Text(piece.details.name)))
}
