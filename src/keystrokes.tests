// What can be typed in a plate, for the tests that spell one at random.

pub table Keystroke | typed: Str | counts_as: Str {
  capital           | "G"        | "G"
  small             | "g"        | "G"
  digit             | "4"        | "4"
  accented          | "Ö"        | "Ö"
  accented_in_two   | "o\u{308}" | "Ö"
  plain             | "O"        | "O"
  open_e            | "ɛ"        | "Ɛ"
  hyphen            | "-"        | ""
  dot               | "."        | ""
  underscore        | "_"        | ""
  space             | "\u{a0}"   | ""
  symbol            | "🚗"       | ""
  unseen_mark       | "\u{200e}" | ""
  unseen_letter     | "\u{3164}" | ""
}

pub type Keystrokes = List<Keystroke> where it.size <= 4
