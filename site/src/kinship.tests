import ./helpers { Growth, grow, sprawl }

// The model works as a genealogist would, from lists of ancestors, and knows nothing of routes.

// `id` and all of their ancestors, each with how many generations up they are.
fn lineage(tree: Family, id: Id) -> List<(Id, Int)> {
  var found: List<(Id, Int)> = [(id, 0)]
  for parent in 0..tree.people.size {
    if not tree.is_parent(parent, id) { continue }
    for (ancestor, height) in lineage(tree, parent) { found.push((ancestor, height + 1)) }
  }

  found
}

fn model_tie(tree: Family, a: Id, b: Id) -> Blood? {
  var ties = List<Blood>()
  for (mine, up) in lineage(tree, a) {
    for (theirs, down) in lineage(tree, b) {
      if mine == theirs { ties.push(Blood { up, down, is_half: up > 0 and down > 0 }) }
      if tree.are_full_siblings(mine, theirs) { ties.push(Blood { up: up + 1, down: down + 1 }) }
    }
  }

  ties.min_by(tie => (tie.up + tie.down, tie.is_half))
}

test "blood ties agree with a search for shared ancestors" (steps: List<Growth>, choice: u8) {
  tree = grow(steps)
  start = Int(choice) % tree.people.size
  for id, tie in blood_ties(tree, start) { expect tie == model_tie(tree, start, id) }
}

test "blood ties agree with that search in a full portrait too" (seed: u32, choice: u8) {
  tree = sprawl(seed)
  for start in [0, Int(choice) % tree.people.size] {
    for id, tie in blood_ties(tree, start) { expect tie == model_tie(tree, start, id) }
  }
}

test "a route leads to everyone, and children are one generation down" (steps: List<Growth>) {
  tree = grow(steps)
  routes = routes_from(tree, 0)
  for id in 1..tree.people.size { expect routes[id].last()?.to == id }
  for household in tree.households {
    for parent in household.parents {
      for child in household.children {
        expect generation_along(routes[child]) == generation_along(routes[parent]) + 1
      }
    }
  }
}

test "nobody is among their own ancestors" (steps: List<Growth>) {
  tree = grow(steps)
  for id in 0..tree.people.size {
    expect lineage(tree, id).count(((ancestor, _)) => ancestor == id) == 1
  }
}
