// SVG doesn't wrap text, so these fit a label into a given width.

// Splits a long label at the space that makes its two lines most even.
pub fn in_two_lines(text: Str, longest: Int) -> List<Text> {
  var spaces = List<Int>()
  for at, byte in text.bytes {
    if byte == ' ' { spaces.push(at) }
  }

  if text.size > longest and spaces.min_by(at => (2 * at - text.size).abs()) is some(at) {
    return [text[..at], text[at + 1..]]
  }

  [text]
}

// The font size at which the lines fit the width.
pub fn size_to_fit(lines: [Text], width: F64, largest: F64) -> F64 {
  widest = lines.map(line => width_in_ems(line)).max() else return largest
  min(largest, width / max(widest, 1.0))
}

// An estimate, since the font is whichever one the browser has.
fn width_in_ems(line: Str) -> F64 {
  var width = 0.0
  for letter in line.chars {
    width += match (letter, letter.utf8_size()) {
      ('M' | 'W', _) => 1.0
      ('A'..='Z' | 'm' | 'w', _) => 0.75
      (_, 1) => 0.5
      (_, 2) => 0.85  // Accented letters, and alphabets such as Greek and Cyrillic.
      (_, 3) => 1.0   // Scripts with square letters, such as Chinese.
      else => 1.25    // Emoji.
    }
  }

  width
}

expect in_two_lines("first cousin", 16) == ["first cousin"]
expect in_two_lines("first cousin once removed", 16) == ["first cousin", "once removed"]
expect in_two_lines("great-grandmother", 16) == ["great-grandmother"]
expect size_to_fit(["aunt"], 100.0, 13.0) == 13.0
expect size_to_fit(["a", "a line of 20 letters"], 100.0, 13.0) == 10.0
expect size_to_fit(["さくら"], 30.0, 13.0) == 10.0
