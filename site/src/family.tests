import ./helpers { man, woman }

fn alone() -> Family { Family(woman("Ada", 27)) }

test "a parent is from 18 to 50 years older than their child" {
  home = alone().home_of(you)
  var family = alone()
  expect family.add_parent(woman("Bea", 44), home) fails :parent_too_young("Bea", "Ada")
  expect family.add_parent(woman("Bea", 78), home) fails :parent_too_old("Bea", "Ada")
  expect family == alone()
  family.add_parent(woman("Bea", 45), home)
  expect family.is_parent(1, you) and not family.is_parent(you, 1)

  own = family.headed_by(you)[0]
  expect family.add_child(man("Cal", 10), own) fails :parent_too_young("Ada", "Cal")
  family.add_child(man("Cal", 9), own)
  expect family.parents_of(2) == [you]
}

test "a parent who arrives late has to be old enough for the eldest child" {
  var family = alone()
  home = family.home_of(you)
  family.add_child(man("Bo", 40), home)
  expect family.are_full_siblings(you, 1)
  expect family.add_parent(woman("Cat", 57), home) fails :parent_too_young("Cat", "Bo")
  family.add_parent(woman("Cat", 58), home)
  expect family.parents_of(you) == [2] and family.parents_of(1) == [2]
}

test "partners are adults who are within 20 years of each other" {
  var family = alone()
  own = family.headed_by(you)[0]
  expect family.add_parent(man("Bo", 20), own) fails :too_young_to_marry("Bo")
  expect family.add_parent(man("Bo", 48), own) fails :partners_too_far_apart("Ada", "Bo")
  family.add_parent(man("Bo", 47), own)
  expect family.add_parent(man("Cy", 30), own) fails :too_many_parents

  expect family.remarry(you, woman("Di", 20)) fails :too_young_to_marry("Di")
  expect family.remarry(you, woman("Di", 48)) fails :partners_too_far_apart("Ada", "Di")
  family.remarry(you, woman("Di", 21))
  expect family.partners_of(you) == [1, 2] and not family.are_partners(1, 2)
}

test "a household has at most four children, within 20 years of each other" {
  var family = alone()
  home = family.home_of(you)
  expect family.add_child(man("Bo", 6), home) fails :siblings_too_far_apart("Ada", "Bo")
  for age in [7, 8, 9] { family.add_child(man("Bo", age), home) }
  expect family.add_child(man("Cy", 10), home) fails :too_many_children
}

test "the seventeenth person finds no seat" {
  var family = alone()
  family.add_parent(man("Bo", 30), family.headed_by(you)[0])
  for id in 1..15 { family.remarry(id, man("Bo", 30)) }
  expect family.free_seats() == 0
  expect family.add_child(man("Cy", 1), family.headed_by(you)[0]) fails :no_seat
  expect family.add_parent(man("Cy", 60), family.home_of(you)) fails :no_seat
  expect family.remarry(you, man("Cy", 30)) fails :no_seat
}
