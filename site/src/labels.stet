// The English for each relationship, such as "first cousin once removed" or "aunt's husband".
import ./family { Family, Id, Sex, you }
import ./kinship { Blood, Hop, blood_along, routes_from }

// What each person is to the family's founder, by id. The founder gets `own_label`.
pub fn labels(tree: Family, own_label: Str = "you") -> List<Text> {
  routes_from(tree, you).map(route => if route.is_empty() { own_label } else { label(tree, route) })
}

// Only the part after the last possessive changes, as in "first cousin's sisters-in-law".
pub fn plural(singular: Str) -> Text {
  (owner, rest) = singular.cut_last('\'')
  if rest is some(last) { return "{owner}'{plural(last)}" }
  if singular.contains("cousin") { return singular.replace("cousin", "cousins") }
  if singular.ends_with("-in-law") {
    singular.replace("-in-law", "s-in-law")
  } else {
    "{singular}s"
  }
}

// Where English has no word for the whole route, this uses the longest stretch that does have one,
// and goes on from the person at its end.
fn label(tree: Family, route: [Hop]) -> Text {
  var words = List<Text>(), from: Id = you, start = 0
  while start < route.size {
    for end in reverse start + 1..=route.size {
      words.push(word(tree, from, route[start..end]) else continue)
      from = route[end - 1].to
      start = end
      break
    }
  }

  words.join("'s ")
}

// Every single step has a word.
fn word(tree: Family, from: Id, route: [Hop]) -> Text? {
  to = route[route.size - 1].to
  sex = tree.people[to].sex
  if blood_along(route) is some(blood) { return blood_word(blood, sex) }

  match route.map(hop => hop.step) {
    [:partner] => "{which_marriage(tree, from, to)}{either(sex, "wife", "husband")}"
    [:up, :partner] => either(sex, "stepmother", "stepfather")
    [:up, :up, :partner] => either(sex, "step-grandmother", "step-grandfather")
    [:up, :partner, :down] => either(sex, "stepsister", "stepbrother")
    [:partner, :down] => either(sex, "stepdaughter", "stepson")
    [:partner, :up] => either(sex, "mother-in-law", "father-in-law")
    [:down, :partner] => either(sex, "daughter-in-law", "son-in-law")
    [:partner, :sibling] | [:sibling, :partner] => either(sex, "sister-in-law", "brother-in-law")
    else => none
  }
}

fn which_marriage(tree: Family, of: Id, partner: Id) -> Str {
  match tree.partners_of(of) {
    [first, _] => if first == partner { "first " } else { "second " }
    else => ""
  }
}

fn blood_word(blood: Blood, sex: Sex) -> Text {
  half = if blood.is_half { "half " } else { "" }
  match (blood.up, blood.down) {
    (up, 0) => grand(up) + either(sex, "mother", "father")
    (0, down) => grand(down) + either(sex, "daughter", "son")
    (1, 1) => half + either(sex, "sister", "brother")
    (up, 1) => half + "great-".repeat(up - 2) + either(sex, "aunt", "uncle")
    (1, down) => half + "great-".repeat(down - 2) + either(sex, "niece", "nephew")
    (up, down) => "{half}{ordinal(min(up, down) - 1)} cousin{removal((up - down).abs())}"
  }
}

fn either(sex: Sex, female: Str, male: Str) -> Text {
  if sex == :female { female } else { male }
}

fn grand(generations: Int) -> Text {
  if generations < 2 { "" } else { "great-".repeat(generations - 2) + "grand" }
}

fn ordinal(degree: Int) -> Text {
  match degree {
    1 => "first"
    2 => "second"
    3 => "third"
    else => "{degree}th"
  }
}

fn removal(generations: Int) -> Text {
  match generations {
    0 => ""
    1 => " once removed"
    2 => " twice removed"
    else => " {generations} times removed"
  }
}
