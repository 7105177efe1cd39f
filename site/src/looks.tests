import ./cards { placements }
import ./deck { Dealer }
import ./helpers { Growth, grow, join, trio, woman }

test "nobody's look changes when someone else joins" (steps: List<Growth>, step: Growth) {
  before = family_looks(grow(steps))
  expect family_looks(grow(steps + [step]))[..before.size] == before
}

test "a mother's skin is within a shade of her child's" (child: u32, mother: u32) {
  var tree = Family(Person { ..woman("Ada", 27), style: child })
  join(edit tree, Person { ..woman("Mom", 49), style: mother }, :parent, "Ada")
  shades = family_looks(tree).filter_map(look => skins.find(look.skin))
  expect (shades[0] - shades[1]).abs() <= 1
}

// A deck's people have styles of their own, so they'd look different without those they take after.
test "nobody's look changes as others go home and more join" (deal: u32) {
  var dealer = Dealer(deal, ""), rng = random.new(deal), tree = trio()
  for card in dealer.deck() {
    var expected = family_looks(tree)
    id = rng.below(tree.people.size)
    if tree.people.size > 8 and tree.reason_to_stay(id) is none {
      tree = tree.without(id)
      expected.remove(id)
    }

    options = placements(tree, card)
    if not options.is_empty() { tree = options[rng.below(options.size)].grown }
    expect family_looks(tree)[..expected.size] == expected
  }
}
