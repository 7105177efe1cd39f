// Small turns of phrase, which know nothing of the game's rules.

pub fn signed(points: Int) -> Text {
  if points > 0 { "+{points}" } else if points < 0 { "−{-points}" } else { "0" }
}

// As in "Bo, Cy or Di".
pub fn one_of(names: [Text]) -> Text {
  last = names.size - 1
  if last == 0 { names[0] } else { "{names[..last].join(", ")} or {names[last]}" }
}
