// SVG doesn't wrap text, so these fit a label into a given width.

// Splits a long label at the space that makes its two lines most even.
pub fn in_two_lines(text: Str, longest: Int) -> List<Text> {
  var spaces = List<Int>()
  for at, byte in text.bytes {
    if byte == ' ' { spaces.push(at) }
  }

  if text.size > longest and spaces.min_by(at => (2 * at - text.size).abs()) is some(at) {
    return [text[..at], text[at + 1..]]
  }

  [text]
}

// The font size at which the lines fit the width, taking a letter to be about half as wide as high.
pub fn size_to_fit(lines: [Text], width: F64, largest: F64) -> F64 {
  letters = lines.map(line => line.char_count()).max() else 0
  min(largest, width / (0.5 * F64(max(letters, 1))))
}

expect in_two_lines("first cousin", 16) == ["first cousin"]
expect in_two_lines("first cousin once removed", 16) == ["first cousin", "once removed"]
expect in_two_lines("great-grandmother", 16) == ["great-grandmother"]
expect size_to_fit(["aunt"], 100.0, 13.0) == 13.0
expect size_to_fit(["a", "twenty letters, long"], 100.0, 13.0) == 10.0
