// Who can be sent home, and what that leaves.
import ./helpers { Growth, full_house, id_of, join, man, sent_home, small_or_full, woman }
import ./kinship { routes_from }
import ./labels { labels }

fn may_go(tree: Family) -> Text {
  tree.people
    .map(it => it.name)
    .filter(name => tree.reason_to_stay(id_of(tree, name)) is none)
    .join(" ")
}

fn label_of(tree: Family, name: Str) -> Text { labels(tree)[id_of(tree, name)] }

test "the founders, the only links and the spouses of someone who remarried have to stay" {
  tree = full_house()
  expect may_go(tree) == "Gran Carl Dot Eli Fay Gus Ivy Lou Max"
  for name in ["Ada", "Mom", "Dad"] { expect sent_home(tree, [name]) fails :founder }
  expect tree.reason_to_stay(id_of(tree, "Bea")) == :only_link(id_of(tree, "Carl"))
  expect tree.reason_to_stay(id_of(tree, "Jude")) == :only_link(id_of(tree, "Kim"))
  expect tree.reason_to_stay(id_of(tree, "Kim")) == :first_spouse(id_of(tree, "Jude"))
  expect tree.reason_to_stay(id_of(tree, "Hank")) == :has_child(id_of(tree, "Mom"))
}

test "one person's going can free another" {
  expect may_go(sent_home(full_house(), ["Ivy"])) == "Gran Carl Dot Eli Fay Gus Hank Lou Max"
  expect may_go(sent_home(full_house(), ["Lou"])) == "Gran Carl Dot Eli Fay Gus Ivy Kim Max"
}

test "sisters are still sisters without their mother, and can be given another" {
  var tree = sent_home(full_house(), ["Gran"])
  expect label_of(tree, "Bea") == "aunt"
  join(edit tree, woman("Nan", 70), :parent, "Bea")
  expect label_of(tree, "Nan") == "grandmother"
}

test "a first wife is just a wife once the second has gone, and her husband can remarry" {
  var tree = sent_home(full_house(), ["Gran", "Max"])
  join(edit tree, woman("One", 50), :spouse, "Gus")
  married = copy tree
  join(edit tree, woman("Two", 50), :second_spouse, "Gus")
  expect label_of(tree, "One") == "uncle's first wife"
  tree = sent_home(tree, ["Two"])
  expect label_of(tree, "One") == "uncle's wife" and tree.households == married.households
  join(edit tree, woman("Three", 50), :second_spouse, "Gus")
  expect label_of(tree, "Three") == "uncle's second wife"
}

test "whoever marries a mother whose husband has gone becomes her children's father" {
  var tree = sent_home(full_house(), ["Carl"])
  join(edit tree, man("Rex", 44), :spouse, "Bea")
  expect ["Dot", "Eli", "Fay"].all(name => tree.is_parent(id_of(tree, "Rex"), id_of(tree, name)))
  expect label_of(tree, "Rex") == "aunt's husband"
}

// The rule in its own words, with no households.
fn model_may_go(tree: Family, id: Id) -> Bool {
  if id == you or tree.is_parent(id, you) { return false }
  everyone = List.filled_by(tree.people.size, it => Id(it))
  var linked: List<Id> = [you], visited = 0
  while visited < linked.size {
    a = linked[visited]
    visited += 1
    for b in everyone {
      is_tied = tree.is_parent(a, b)
        or tree.is_parent(b, a)
        or tree.are_partners(a, b)
        or tree.are_full_siblings(a, b)
      if is_tied and b != id and not linked.has(b) { linked.push(b) }
    }
  }

  linked.size == everyone.size - 1 and tree.partners_of(id).all(partner => {
    [first, _] = tree.partners_of(partner) else return true
    first != id and not everyone.any(it => tree.is_parent(id, it) and tree.is_parent(partner, it))
  })
}

test "just those whom the rule names have to stay" (steps: List<Growth>, seed: u32) {
  tree = small_or_full(steps, seed)
  for id in 0..tree.people.size {
    expect (tree.reason_to_stay(id) is none) == model_may_go(tree, id)
  }
}

test "however many go, the rest keep their routes to each other and their order of marriages" (
  seed: u32,
  choices: List<u8>,
) {
  var tree = helpers.sprawl(seed)
  for choice in choices {
    free = List.filled_by(tree.people.size, it => Id(it)).filter(id => model_may_go(tree, id))
    if free.is_empty() { break }
    gone = free[Int(choice) % free.size]
    rest = tree.without(gone)
    for from in 0..rest.people.size {
      was_from = id_before(from, gone)
      before = routes_from(tree, was_from)
      for to, route in routes_from(rest, from) {
        expect route.map(hop => (hop.step, rest.people[hop.to]))
          == before[id_before(to, gone)].map(hop => (hop.step, tree.people[hop.to]))
      }

      expect rest.partners_of(from).map(id => rest.people[id])
        == tree.partners_of(was_from).filter(id => id != gone).map(id => tree.people[id])
    }

    tree = rest
  }
}
