import ./cards { Role }
import ./family { Age, Person }
import ./helpers { Growth, grow, join, man, sprawl, trio, woman }

// Adds someone, and returns what they are to you.
fn add(edit tree: Family, guest: Person, role: Role, anchor: Str, marriage: Size = 0) -> Text {
  join(edit tree, guest, role, anchor, marriage: marriage)
  labels(tree)[tree.people.size - 1]
}

expect labels(trio()) == ["you", "mother", "father"]

test "blood relatives get their usual names" {
  var tree = trio()
  expect add(edit tree, woman("Aunt", 55), :sibling, "Mom") == "aunt"
  expect add(edit tree, man("Coz", 30), :child, "Aunt") == "first cousin"
  expect add(edit tree, man("Tot", 3), :child, "Coz") == "first cousin once removed"
  expect add(edit tree, woman("Gran", 75), :parent, "Aunt") == "grandmother"
  expect add(edit tree, man("Elder", 98), :parent, "Gran") == "great-grandfather"
  expect add(edit tree, man("Otto", 70), :child, "Elder") == "great-uncle"
  expect add(edit tree, man("Pat", 45), :child, "Otto") == "first cousin once removed"
  expect add(edit tree, woman("Quin", 20), :child, "Pat") == "second cousin"
  expect add(edit tree, woman("Rue", 1), :child, "Quin") == "second cousin once removed"
  expect add(edit tree, man("Bro", 30), :child, "Dad") == "brother"
  expect add(edit tree, woman("Nia", 5), :child, "Bro") == "niece"
  expect add(edit tree, man("Kid", 5), :child, "Ada") == "son"
}

test "a second marriage makes step and half relatives" {
  var tree = trio()
  expect add(edit tree, man("Step", 50), :second_spouse, "Mom") == "stepfather"
  expect add(edit tree, woman("Half", 22), :child, "Step") == "half sister"
  expect add(edit tree, man("Tot", 1), :child, "Half") == "half nephew"
  expect add(edit tree, woman("Next", 45), :second_spouse, "Step") == "stepfather's second wife"
  expect add(edit tree, man("Far", 9), :child, "Next") == "stepbrother"
  expect add(edit tree, man("Gramps", 72), :parent, "Dad") == "grandfather"
  expect add(edit tree, woman("Gran", 72), :spouse, "Gramps") == "grandmother"
  expect add(edit tree, woman("Dot", 55), :second_spouse, "Gramps") == "step-grandmother"
  expect add(edit tree, man("Kit", 23), :child, "Dot") == "half uncle"
  expect add(edit tree, man("Lee", 2), :child, "Kit") == "half first cousin"
}

test "in-laws are named through the nearest relative" {
  var tree = trio()
  expect add(edit tree, woman("Wife", 30), :spouse, "Ada") == "wife"
  expect add(edit tree, man("Pa", 60), :parent, "Wife") == "father-in-law"
  expect add(edit tree, man("Bil", 33), :sibling, "Wife") == "brother-in-law"
  expect add(edit tree, man("Next", 30), :second_spouse, "Ada") == "second husband"
  expect labels(tree)[3] == "first wife"
  expect add(edit tree, woman("Aunt", 55), :sibling, "Dad") == "aunt"
  expect add(edit tree, man("Hub", 55), :spouse, "Aunt") == "aunt's husband"
  expect add(edit tree, woman("Ma", 80), :parent, "Hub") == "aunt's mother-in-law"
}

test "everyone has a label, and only you are you" (steps: List<Growth>) {
  for id, text in labels(grow(steps)) {
    expect not text.is_blank() and (text == "you") == (id == you)
  }
}

// The label of the last in a chain of people, each of whom is attached to the one before.
fn last_label(sex: Sex, chain: [(Role, Age)], anchor: Str = "Ada") -> Text {
  var tree = trio(), previous: Text = anchor
  for at, (role, age) in chain {
    name = "P{at}"
    join(edit tree, Person { name, sex, age }, role, previous)
    previous = name
  }

  labels(tree)[tree.people.size - 1]
}

fn both(chain: [(Role, Age)], anchor: Str = "Ada") -> Text {
  Sex.all.map(sex => last_label(sex, chain, anchor: anchor)).join(", ")
}

test "each tie by marriage has one word for a woman and another for a man" {
  expect both([(:spouse, 30)]) == "wife, husband"
  expect both([(:spouse, 30), (:parent, 55)]) == "mother-in-law, father-in-law"
  expect both([(:spouse, 30), (:sibling, 30)]) == "sister-in-law, brother-in-law"
  expect both([(:sibling, 30), (:spouse, 30)]) == "sister-in-law, brother-in-law"
  expect both([(:spouse, 30), (:second_spouse, 30), (:child, 5)]) == "stepdaughter, stepson"
  expect both([(:second_spouse, 50)], anchor: "Mom") == "stepmother, stepfather"
  expect both([(:second_spouse, 50), (:second_spouse, 50), (:child, 5)], anchor: "Mom")
    == "stepsister, stepbrother"
  expect both([(:spouse, 45), (:second_spouse, 50), (:child, 25), (:spouse, 25)])
    == "stepdaughter's wife, stepson's husband"
}

test "each blood tie has one word for a woman and another for a man" {
  expect both([(:child, 5)]) == "daughter, son"
  expect both([(:sibling, 30), (:child, 5)]) == "niece, nephew"
  expect both([(:parent, 70), (:parent, 90)], anchor: "Mom")
    == "great-grandmother, great-grandfather"
  expect both([(:parent, 70), (:sibling, 70)], anchor: "Mom") == "great-aunt, great-uncle"
  expect both([(:sibling, 65), (:child, 45), (:child, 25), (:child, 5)], anchor: "Mom")
    == "first cousin twice removed, first cousin twice removed"
}

test "an older founder has grandchildren, children-in-law and great-nieces" {
  var tree = Family(woman("Ada", 70))
  expect add(edit tree, man("Son", 45), :child, "Ada") == "son"
  expect add(edit tree, woman("Dil", 45), :spouse, "Son") == "daughter-in-law"
  expect add(edit tree, man("Sil", 45), :second_spouse, "Son") == "son-in-law"
  expect add(edit tree, woman("Kid", 21), :child, "Son") == "granddaughter"
  expect add(edit tree, man("Tot", 1), :child, "Kid") == "great-grandson"
  expect add(edit tree, man("Hub", 25), :spouse, "Kid") == "granddaughter's husband"
  expect add(edit tree, man("Bro", 70), :sibling, "Ada") == "brother"
  expect add(edit tree, man("Nef", 45), :child, "Bro") == "nephew"
  expect add(edit tree, woman("Nia", 20), :child, "Nef") == "great-niece"
}

expect blood_word(Blood { up: 4, down: 4 }, :male) == "third cousin"
expect blood_word(Blood { up: 5, down: 2 }, :male) == "first cousin 3 times removed"

// The reader below follows a label through the tree as a dictionary would, and knows nothing of
// routes. A meaning is a row of letters: Parent, Child, Full sibling, Half sibling and Married to.

const dictionary: List<(Text, Text, List<Text>)> = [
  ("mother", "father", ["P"]),
  ("daughter", "son", ["C"]),
  ("sister", "brother", ["F"]),
  ("wife", "husband", ["M"]),
  ("grandmother", "grandfather", ["PP"]),
  ("granddaughter", "grandson", ["CC"]),
  ("aunt", "uncle", ["PF"]),
  ("niece", "nephew", ["FC"]),
  ("stepmother", "stepfather", ["PM"]),
  ("step-grandmother", "step-grandfather", ["PPM"]),
  ("stepsister", "stepbrother", ["PMC"]),
  ("stepdaughter", "stepson", ["MC"]),
  ("mother-in-law", "father-in-law", ["MP"]),
  ("daughter-in-law", "son-in-law", ["CM"]),
  ("sister-in-law", "brother-in-law", ["MF", "FM"]),
]

// The ways to get to someone whom `term` describes, if they're of this sex.
fn meanings(term: Str, sex: Sex) -> List<Text> {
  if term.strip_prefix("half ") is some(rest) {
    return meanings(rest, sex).filter(it => it.has('F')).map(it => it.replace("F", "H"))
  }

  if term.strip_prefix("great-") is some(rest) {
    return meanings(rest, sex).map(it => if it.starts_with("P") { "P{it}" } else { "{it}C" })
  }

  for at, degree in ["first", "second", "third", "4th", "5th", "6th"] {
    rest = term.strip_prefix("{degree} cousin") else continue
    removals: List<Text> = ["", " once removed", " twice removed", " 3 times removed"]
    removal = removals.find(rest) else return []
    cousin = "{"P".repeat(at + 1)}F{"C".repeat(at + 1)}"
    return [cousin + "C".repeat(removal), "P".repeat(removal) + cousin]
  }

  entry = dictionary.first_where(it => term == if sex == :female { it.0 } else { it.1 })
  entry?.2 else []
}

fn is_letter(tree: Family, from: Id, letter: Char, to: Id) -> Bool {
  match letter {
    'P' => tree.is_parent(to, from)
    'C' => tree.is_parent(from, to)
    'F' => tree.are_full_siblings(from, to)
    'M' => tree.are_partners(from, to)
    else => tree.parents_of(from).any(parent => tree.is_parent(parent, to))
      and tree.home_of(from) != tree.home_of(to)
  }
}

fn is_described(tree: Family, from: Id, term: Str, to: Id) -> Bool {
  for at, which in ["first ", "second "] {
    if term.strip_prefix(which) is some(rest) and rest is "wife" | "husband" {
      spouses = tree.partners_of(from)
      return spouses.size == 2 and spouses[at] == to and is_described(tree, from, rest, to)
    }
  }

  everyone = List.filled_by(tree.people.size, id => Id(id))
  for meaning in meanings(term, tree.people[to].sex) {
    var reached: List<Id> = [from]
    for letter in meaning.chars {
      reached = everyone.filter(next => reached.any(id => is_letter(tree, id, letter, next)))
    }

    if reached.has(to) { return true }
  }

  false
}

test "following a label from you leads to the person who wears it" (seed: u32) {
  tree = sprawl(seed)
  everyone = List.filled_by(tree.people.size, id => Id(id))
  for id, text in labels(tree) {
    if id == you { continue }
    var reached: List<Id> = [you]
    for term in text.split_text("'s ") {
      reached = everyone.filter(to => reached.any(from => is_described(tree, from, term, to)))
    }

    expect (text, reached.has(id)) == (text, true)
  }
}

expect plural("half sister") == "half sisters"
expect plural("first cousin once removed") == "first cousins once removed"
expect plural("first cousin's sister-in-law") == "first cousin's sisters-in-law"
