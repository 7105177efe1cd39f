// Why counting the steps of a route gives the tie that a genealogist would find. Since everyone has
// one home, a route that avoids marriages goes up, then to a sibling at most once, and then down.
part of kinship

spec fn steps_taken(tree: Family, id: Id, step: Step) -> Int {
  require id < tree.people.size
  claim result >= 0
  decreases id

  if id == you { return 0 }
  steps_taken(tree, host(tree, id), step) + (if last_step(tree, id) == step { 1 } else { 0 })
}

proof fn counts_steps(tree: Family, id: Id, step: Step) {
  require id < tree.people.size
  claim route_to(tree, id).count(hop => hop.step == step) == steps_taken(tree, id, step)
  decreases id

  if id != you { counts_steps(tree, host(tree, id), step) }
}

spec fn spells(route: [Hop], up: Int, down: Int, is_half: Bool) -> Bool {
  (ups, downs) = (route.count(hop => hop.step == :up), route.count(hop => hop.step == :down))
  route.count(hop => hop.step == :partner) == 0
    and if route.count(hop => hop.step == :sibling) > 0 {
      up == ups + 1 and down == downs + 1 and not is_half
    } else {
      up == ups and down == downs and is_half == (ups > 0 and downs > 0)
    }
}

// What `blood_along` makes of the route to `id`.
spec fn reads_as(tree: Family, id: Id, up: Int, down: Int, is_half: Bool) -> Bool {
  require id < tree.people.size

  (ups, downs) = (steps_taken(tree, id, :up), steps_taken(tree, id, :down))
  steps_taken(tree, id, :partner) == 0
    and if steps_taken(tree, id, :sibling) > 0 {
      up == ups + 1 and down == downs + 1 and not is_half
    } else {
      up == ups and down == downs and is_half == (ups > 0 and downs > 0)
    }
}

// A route that avoids marriages has only gone up so far just when its last step was up.
proof fn only_goes_up(tree: Family, id: Id) {
  require id < tree.people.size and steps_taken(tree, id, :partner) == 0
  claim (steps_taken(tree, id, :down) + steps_taken(tree, id, :sibling) == 0)
    == (id == you or last_step(tree, id) == :up)
  claim if id != you and last_step(tree, id) != :down {
    steps_taken(tree, host(tree, id), :down) + steps_taken(tree, host(tree, id), :sibling) == 0
  }

  decreases id

  if id == you { return }
  from = host(tree, id)
  only_goes_up(tree, from)
  if from != you and last_step(tree, id) != :down {
    // This step is taken in the host's one home, so the step before it wasn't.
    prove not tree.households[link(tree, from)].children.has(from)
  }
}

// An ancestor is the host of their own parents and full siblings.
proof fn hosts_their_home(tree: Family, id: Id, other: Id) {
  require id < tree.people.size and (id == you or last_step(tree, id) == :up)
  require tree.is_parent(other, id) or tree.are_full_siblings(id, other)
  claim id < other < tree.people.size and host(tree, other) == id
  claim last_step(tree, other) == if tree.is_parent(other, id) { :up } else { :sibling }

  at = tree.households.find_where(it => it.children.has(id) and it.has(other)) else return
  leads_on(tree, at, id, other)
  last_step_is_a_hop(tree, other)
}

// A parent is the host of their child, unless the route came to them from that child's household.
proof fn hosts_their_child(tree: Family, id: Id, child: Id) {
  require tree.is_parent(id, child) and id < tree.people.size
  require id == you or not tree.households[link(tree, id)].children.has(child)
  claim id < child < tree.people.size
    and host(tree, child) == id
    and last_step(tree, child) == :down

  at = tree.households.find_where(it => it.parents.has(id) and it.children.has(child)) else return
  leads_on(tree, at, id, child)
}

proof fn ancestor_is_read(tree: Family, id: Id, up: Int) {
  require id < tree.people.size and is_ancestor(tree, id, up)
  claim reads_as(tree, id, up, 0, false) and (id == you or last_step(tree, id) == :up)
  decreases max(up, 0)

  if up <= 0 { return }
  prove every child in 0..tree.people.size {
    if tree.is_parent(id, child) and is_ancestor(tree, child, up - 1) {
      reads_as(tree, id, up, 0, false) and id != you and last_step(tree, id) == :up
    }
  } by {
    ancestor_is_read(tree, child, up - 1)
    hosts_their_home(tree, child, id)
  }
}

proof fn half_sibling_is_read(tree: Family, id: Id, ancestor: Id, up: Int) {
  require id < tree.people.size and ancestor < tree.people.size
  require is_ancestor(tree, ancestor, up - 1) and are_half_siblings(tree, ancestor, id)
  claim reads_as(tree, id, up, 1, true)

  ancestor_is_read(tree, ancestor, up - 1)
  prove every parent in 0..tree.people.size {
    if tree.is_parent(parent, ancestor) and tree.is_parent(parent, id) {
      reads_as(tree, id, up, 1, true)
    }
  } by {
    hosts_their_home(tree, ancestor, parent)
    prove tree.households[link(tree, parent)].children.has(ancestor)
    hosts_their_child(tree, parent, id)
  }
}

proof fn child_is_read(tree: Family, id: Id, parent: Id, up: Int, down: Int, is_half: Bool) {
  require id < tree.people.size and parent < tree.people.size and tree.is_parent(parent, id)
  require reads_as(tree, parent, up, down - 1, is_half) and (down > 1 or up <= 0)
  claim reads_as(tree, id, up, down, is_half)

  only_goes_up(tree, parent)

  // The route came to the parent through their own home, so it hasn't met their children yet.
  prove parent == you or last_step(tree, parent) is :down | :sibling
  prove parent == you or tree.households[link(tree, parent)].children.has(parent)
  hosts_their_child(tree, parent, id)
}

proof fn kin_is_read(tree: Family, id: Id, up: Int, down: Int, is_half: Bool) {
  require id < tree.people.size and is_kin(tree, id, up, down, is_half)
  claim reads_as(tree, id, up, down, is_half)
  decreases max(down, 0)

  if down <= 0 {
    ancestor_is_read(tree, id, up)
  } else if down == 1 and up > 0 and is_half {
    prove every ancestor in 0..tree.people.size {
      if is_ancestor(tree, ancestor, up - 1) and are_half_siblings(tree, ancestor, id) {
        reads_as(tree, id, up, 1, true)
      }
    } by {
      half_sibling_is_read(tree, id, ancestor, up)
    }
  } else if down == 1 and up > 0 {
    prove every ancestor in 0..tree.people.size {
      if is_ancestor(tree, ancestor, up - 1) and tree.are_full_siblings(ancestor, id) {
        reads_as(tree, id, up, 1, false)
      }
    } by {
      ancestor_is_read(tree, ancestor, up - 1)
      hosts_their_home(tree, ancestor, id)
      last_step_is_a_hop(tree, id)
    }
  } else {
    prove every parent in 0..tree.people.size {
      if tree.is_parent(parent, id) and is_kin(tree, parent, up, down - 1, is_half) {
        reads_as(tree, id, up, down, is_half)
      }
    } by {
      kin_is_read(tree, parent, up, down - 1, is_half)
      child_is_read(tree, id, parent, up, down, is_half)
    }
  }
}

proof fn reading_is_kin(tree: Family, id: Id, up: Int, down: Int, is_half: Bool) {
  require id < tree.people.size and reads_as(tree, id, up, down, is_half)
  claim is_kin(tree, id, up, down, is_half)
  decreases id

  if id == you { return }
  from = host(tree, id)
  last_step_is_a_hop(tree, id)
  prove is_hop(tree, from, Hop { step: last_step(tree, id), to: id })
  only_goes_up(tree, id)
  only_goes_up(tree, from)
  if last_step(tree, id) != :down {
    reading_is_kin(tree, from, up - 1, 0, false)
  } else if from != you and last_step(tree, from) == :up {
    ancestor = host(tree, from)
    last_step_is_a_hop(tree, from)
    prove is_hop(tree, ancestor, Hop { step: :up, to: from })
    reading_is_kin(tree, ancestor, up - 1, 0, false)
    prove are_half_siblings(tree, ancestor, id) and is_ancestor(tree, ancestor, up - 1)
  } else {
    reading_is_kin(tree, from, up, down - 1, is_half)
  }
}

proof fn route_gives_tie(tree: Family, id: Id, route: [Hop], tie: Blood?) {
  require id < tree.people.size and route == route_to(tree, id)
  require every blood: Blood {
    (tie == blood) == spells(route, blood.up, blood.down, blood.is_half)
  }

  claim is_tie(tree, id, tie)

  counts_steps(tree, id, :up)
  counts_steps(tree, id, :down)
  counts_steps(tree, id, :sibling)
  counts_steps(tree, id, :partner)
  prove every blood: Blood {
    (tie == blood) == reads_as(tree, id, blood.up, blood.down, blood.is_half)
  }

  if tie is some(blood) {
    reading_is_kin(tree, id, blood.up, blood.down, blood.is_half)
  }

  prove every blood: Blood {
    if is_kin(tree, id, blood.up, blood.down, blood.is_half) { tie == blood }
  } by {
    kin_is_read(tree, id, blood.up, blood.down, blood.is_half)
  }
}
