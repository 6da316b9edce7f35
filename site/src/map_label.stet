// Breaks a box's text into lines, which an SVG doesn't do by itself.
import unicode

// A line breaks after a space, or else wherever it's full. `room` and `type_size` are in pixels.
pub fn lines(text: Str, room: Int, type_size: Int) -> List<Text> {
  most = room * 100 / type_size
  var done = List<Text>(), line = ""
  for word in unicode.words(text) {
    if not line.is_empty() {
      line.add(" ")
      if width(line) + width(word) > most { done.push(replace(edit line, "")) }
    }

    for letter in unicode.graphemes(word) {
      if not line.is_empty() and width(line) + width(letter) > most {
        done.push(replace(edit line, ""))
      }

      line.add(letter)
    }
  }

  done + [line]
}

fn width(text: Str) -> Int {
  var total = 0
  for char in text.chars { total += widest(char) }
  total
}

// The most that a bold character takes in the usual fonts, in hundredths of the type's size.
fn widest(char: Char) -> Int {
  match char {
    ' ' | ',' | '.' | '-' | 'f' | 'i' | 'j' | 'l' | 'r' | 't' | 'I' => 50
    'm' | 'w' | 'M' | 'W' | '@' | '%' => 112
    'a'..='z' | '0'..='9' => 72
    '!'..='~' => 88
    else => 140
  }
}

expect lines("Connecting rod cap 1", 136, 13) == ["Connecting rod ", "cap 1"]
expect lines("WWWWWWWWWW", 136, 13) == ["WWWWWWWWW", "W"]
expect lines("e\u{301}e\u{301}", 13, 13) == ["e\u{301}", "e\u{301}"]

test "the lines have the whole text, and each fits unless it's one letter" (text: Text, room: u8) {
  broken = lines(text, room, 13)
  expect broken.join("") == unicode.words(text).join(" ")
  for line in broken.map(it => Text(it.trim())) {
    expect width(line) * 13 <= Int(room) * 100 or unicode.grapheme_count(line) == 1
  }
}
