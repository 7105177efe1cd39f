import ./helpers { Growth, grow, join, woman }

test "nobody's look changes when someone else joins" (steps: List<Growth>, step: Growth) {
  before = family_looks(grow(steps))
  expect family_looks(grow(steps + [step]))[..before.size] == before
}

test "a mother's skin is within a shade of her child's" (child: u32, mother: u32) {
  var tree = Family(Person { ..woman("Ada", 27), style: child })
  join(edit tree, Person { ..woman("Mom", 49), style: mother }, :parent, "Ada")
  shades = family_looks(tree).filter_map(look => skins.find(look.skin))
  expect (shades[0] - shades[1]).abs() <= 1
}
