// Which spellings of a name or a plate count as the same.
import unicode

// Names of pieces or trays that differ only in case, spacing or marks that can't be seen have the
// same key.
pub fn name_key(typed: Str) -> Text {
  var visible = ""
  for char in typed.chars {
    if not unicode.is_default_ignorable(char) { visible.push_char(char) }
  }

  unicode.nfc(unicode.upper(unicode.words(visible).join(" ")))
}

// Only a plate's letters and digits count, in either case, so "GR 4521-09" and "gr.4521/09" are the
// same. Unicode calls a few characters that can't be seen letters, and those don't count.
pub fn plate_key(plate: Str) -> Text {
  var key = ""
  for char in unicode.nfc(unicode.upper(plate)).chars {
    if unicode.is_default_ignorable(char) { continue }
    if unicode.is_letter(char) or unicode.is_digit(char) { key.push_char(char) }
  }

  key
}

// Whether a plate has what was searched for, given as its `plate_key`. No plate has an empty key.
pub fn plate_contains(plate: Str, search_key: Str) -> Bool {
  not search_key.is_empty() and plate_key(plate).contains(search_key)
}

expect plate_contains("GR 4521-09", plate_key("21 09")) and not plate_contains("GR 4521-09", "")
expect plate_key(" gr 4521-09") == plate_key("GR452109")
expect plate_key("GR 4521-09") != plate_key("GR 4521-19")
expect plate_key("\u{200e}GR\u{a0}4521\u{2011}09\t") == "GR452109"
expect plate_key("GR 4521\u{2013}09") == "GR452109"
