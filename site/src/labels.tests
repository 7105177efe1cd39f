import ./cards { Role }
import ./family { Person }
import ./helpers { Growth, grow, join, man, trio, woman }

// Adds someone, and returns what they are to you.
fn add(edit tree: Family, guest: Person, role: Role, anchor: Str, marriage: Size = 0) -> Text {
  join(edit tree, guest, role, anchor, marriage: marriage)
  labels(tree)[tree.people.size - 1]
}

expect labels(trio()) == ["you", "mother", "father"]

test "blood relatives get their usual names" {
  var tree = trio()
  expect add(edit tree, woman("Aunt", 55), :sibling, "Mom") == "aunt"
  expect add(edit tree, man("Coz", 30), :child, "Aunt") == "first cousin"
  expect add(edit tree, man("Tot", 3), :child, "Coz") == "first cousin once removed"
  expect add(edit tree, woman("Gran", 75), :parent, "Aunt") == "grandmother"
  expect add(edit tree, man("Elder", 98), :parent, "Gran") == "great-grandfather"
  expect add(edit tree, man("Otto", 70), :child, "Elder") == "great-uncle"
  expect add(edit tree, man("Pat", 45), :child, "Otto") == "first cousin once removed"
  expect add(edit tree, woman("Quin", 20), :child, "Pat") == "second cousin"
  expect add(edit tree, woman("Rue", 1), :child, "Quin") == "second cousin once removed"
  expect add(edit tree, man("Bro", 30), :child, "Dad") == "brother"
  expect add(edit tree, woman("Nia", 5), :child, "Bro") == "niece"
  expect add(edit tree, man("Kid", 5), :child, "Ada") == "son"
}

test "a second marriage makes step and half relatives" {
  var tree = trio()
  expect add(edit tree, man("Step", 50), :second_spouse, "Mom") == "stepfather"
  expect add(edit tree, woman("Half", 22), :child, "Step") == "half sister"
  expect add(edit tree, man("Tot", 1), :child, "Half") == "half nephew"
  expect add(edit tree, woman("Next", 45), :second_spouse, "Step") == "stepfather's second wife"
  expect add(edit tree, man("Far", 9), :child, "Next") == "stepbrother"
  expect add(edit tree, man("Gramps", 72), :parent, "Dad") == "grandfather"
  expect add(edit tree, woman("Gran", 72), :spouse, "Gramps") == "grandmother"
  expect add(edit tree, woman("Dot", 55), :second_spouse, "Gramps") == "step-grandmother"
  expect add(edit tree, man("Kit", 23), :child, "Dot") == "half uncle"
  expect add(edit tree, man("Lee", 2), :child, "Kit") == "half first cousin"
}

test "in-laws are named through the nearest relative" {
  var tree = trio()
  expect add(edit tree, woman("Wife", 30), :spouse, "Ada") == "wife"
  expect add(edit tree, man("Pa", 60), :parent, "Wife") == "father-in-law"
  expect add(edit tree, man("Bil", 33), :sibling, "Wife") == "brother-in-law"
  expect add(edit tree, man("Next", 30), :second_spouse, "Ada") == "second husband"
  expect labels(tree)[3] == "first wife"
  expect add(edit tree, woman("Aunt", 55), :sibling, "Dad") == "aunt"
  expect add(edit tree, man("Hub", 55), :spouse, "Aunt") == "aunt's husband"
  expect add(edit tree, woman("Ma", 80), :parent, "Hub") == "aunt's mother-in-law"
}

test "everyone has a label, and only you are you" (steps: List<Growth>) {
  for id, text in labels(grow(steps)) {
    expect not text.is_blank() and (text == "you") == (id == you)
  }
}

expect plural("half sister") == "half sisters"
expect plural("first cousin once removed") == "first cousins once removed"
expect plural("first cousin's sister-in-law") == "first cousin's sisters-in-law"
