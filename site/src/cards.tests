import ./family { you }
import ./helpers { Growth, grow, id_of, join, man, trio, woman }

fn anchors(tree: Family, card: Card) -> List<Text> {
  placements(tree, card).map(placement => tree.people[placement.spot.anchor].name)
}

test "a card fits only the people whose ages and ties allow it" {
  expect anchors(trio(), Card { role: :child, guest: man("Bo", 5) }) == ["Ada"]
  expect anchors(trio(), Card { role: :child, guest: man("Bo", 9) }) == ["Ada", "Mom", "Dad"]
  expect anchors(trio(), Card { role: :parent, guest: man("Bo", 68) }) == ["Mom"]
  expect anchors(trio(), Card { role: :sibling, guest: man("Bo", 30) }) == ["Ada", "Mom"]
  expect anchors(trio(), Card { role: :spouse, guest: man("Bo", 40) }) == ["Ada"]
  expect anchors(trio(), Card { role: :second_spouse, guest: man("Bo", 40) }) == ["Mom", "Dad"]
}

test "a second husband needs a first marriage, and nobody marries three times" {
  var tree = trio()
  expect join(edit tree, man("Bo", 40), :second_spouse, "Ada") fails :not_married_yet
  expect join(edit tree, man("Bo", 40), :spouse, "Mom") fails :already_married
  join(edit tree, man("Bo", 40), :second_spouse, "Mom")
  expect join(edit tree, man("Cy", 40), :second_spouse, "Mom") fails :married_twice
}

test "a child of someone who married twice can come from either marriage" {
  var tree = trio()
  join(edit tree, man("Bo", 40), :second_spouse, "Mom")
  join(edit tree, man("Cy", 12), :child, "Mom")
  join(edit tree, man("Di", 12), :child, "Mom", marriage: 1)
  expect tree.parents_of(id_of(tree, "Cy")) == [1, 2]
  expect tree.parents_of(id_of(tree, "Di")) == [1, 3]
  expect join(edit tree, man("Ed", 12), :child, "Dad", marriage: 1) fails :no_such_spot
}

test "a mother can't be given to someone who has one" {
  var tree = trio()
  join(edit tree, woman("Gran", 75), :parent, "Mom")
  expect join(edit tree, woman("Nan", 75), :parent, "Mom") fails :has_that_parent
  join(edit tree, man("Gramps", 75), :parent, "Mom")
  expect tree.are_partners(3, 4)
}

test "twins come together or not at all" {
  twins = Card { role: :child, guest: man("Bo", 9), twin: woman("Bea", 9) }
  var tree = attach(trio(), twins, Spot { anchor: 1 })
  expect tree.are_full_siblings(3, 4) and tree.are_full_siblings(you, 4)
  expect attach(tree, twins, Spot { anchor: 1 }) fails :too_many_children
}

test "a single parent's spouse becomes a parent of the children, and a second spouse doesn't" {
  var tree = trio()
  join(edit tree, man("Kid", 5), :child, "Ada")
  join(edit tree, man("Bo", 30), :spouse, "Ada")
  join(edit tree, man("Cy", 30), :second_spouse, "Ada")
  expect tree.parents_of(3) == [you, 4] and tree.partners_of(you) == [4, 5]
}

test "twins need two seats" {
  twins = Card { role: :child, guest: man("Bo", 9), twin: woman("Bea", 9) }
  var tree = trio()
  join(edit tree, man("P3", 30), :spouse, "Ada")
  for id in 4..14 {
    join(edit tree, man("P{id}", 30), :second_spouse, "P{id - 1}")
  }

  expect attach(tree, twins, Spot { anchor: you }).free_seats() == 0
  join(edit tree, man("Last", 30), :second_spouse, "P13")
  expect attach(tree, twins, Spot { anchor: you }) fails :no_seat
}

test "a spot outside the family is refused" {
  card = Card { role: :child, guest: man("Bo", 9) }
  expect attach(trio(), card, Spot { anchor: 3 }) fails :no_such_spot
}

test "everyone has one home and at most two marriages" (steps: List<Growth>) {
  tree = grow(steps)
  for id in 0..tree.people.size {
    expect tree.households.count(household => household.children.has(id)) == 1
    expect 1 <= tree.headed_by(id).size <= 2
  }
}

fn title_of(role: Role, guest: Person) -> Text { Card { role, guest }.title() }

test "a card's title gives its role and its sex" {
  titles =
    Role.all.map(role => "{title_of(role, woman("Bea", 30))}, {title_of(role, man("Bo", 30))}")
  expect titles == [
    "mother, father",
    "daughter, son",
    "sister, brother",
    "wife, husband",
    "second wife, second husband",
  ]
  expect Card { role: :child, guest: man("Bo", 9), twin: woman("Bea", 9) }.title() == "twins"
}
