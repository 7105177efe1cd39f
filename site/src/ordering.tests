import ./helpers { Growth, join, man, small_or_full, trio, woman }

fn names(tree: Family) -> List<Text> {
  order(tree).map(row => row.flat_map(chain => chain).map(id => tree.people[id].name).join(" "))
}

expect names(trio()) == ["Mom Dad", "Ada"]

test "each side of the family keeps to its own side" {
  var tree = trio()
  join(edit tree, woman("Aunt", 50), :sibling, "Mom")
  join(edit tree, man("Unc", 50), :sibling, "Dad")
  join(edit tree, man("Coz", 9), :child, "Unc")
  join(edit tree, man("Kit", 9), :child, "Aunt")
  join(edit tree, man("Gramps", 75), :parent, "Dad")
  join(edit tree, woman("Gran", 75), :parent, "Mom")
  expect names(tree) == ["Gran Gramps", "Aunt Mom Dad Unc", "Kit Ada Coz"]
}

test "everyone is listed once, and next to each of their partners" (
  steps: List<Growth>,
  seed: u32,
) {
  tree = small_or_full(steps, seed)
  all = order(tree).flat_map(row => row)
  expect all.flat_map(chain => chain).sorted() == List.filled_by(tree.people.size, id => Id(id))
  for chain in all {
    for at, id in chain {
      for partner in tree.partners_of(id) {
        expect chain.find(partner).map(it => (it - at).abs()) == 1
      }
    }
  }
}
