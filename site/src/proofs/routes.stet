// Why there's one route from you to each person, and why `routes_from` finds it. One household took
// in each newcomer, and the first person in that household is their *host*. A route can only go
// from a host to one of their guests.
part of kinship

// The position of the household that took `id` in.
spec fn link(tree: Family, id: Id) -> Size {
  opaque

  require 0 < id < tree.people.size
  claim result < tree.households.size and tree.households[result].took_in(id)

  tree.households.find_where(household => household.took_in(id)) else 0
}

spec fn host(tree: Family, id: Id) -> Id {
  opaque

  require 0 < id < tree.people.size

  spec household = tree.households[link(tree, id)]
  claim result < id and household.has(result)
  claim every other in household.parents { result <= other }
  claim every other in household.children { result <= other }

  Household { parents, children } = tree.households[link(tree, id)]
  min(parents.min() else id, children.min() else id)
}

spec fn step_within(household: Household, from: Id, to: Id) -> Step {
  if household.children.has(from) {
    if household.children.has(to) { :sibling } else { :up }
  } else {
    if household.children.has(to) { :down } else { :partner }
  }
}

spec fn last_step(tree: Family, id: Id) -> Step {
  require 0 < id < tree.people.size

  step_within(tree.households[link(tree, id)], host(tree, id), id)
}

spec fn route_to(tree: Family, id: Id) -> [Hop] {
  require id < tree.people.size
  decreases id

  if id == you { return [] }
  route_to(tree, host(tree, id)) + [Hop { step: last_step(tree, id), to: id }]
}

// Someone is the first person in each of their households, apart from the one that took them in.
proof fn leads_on(tree: Family, at: Size, from: Id, to: Id) {
  require at < tree.households.size and from != to
  require tree.households[at].has(from) and tree.households[at].has(to)
  require from == you or link(tree, from) != at
  claim from < to < tree.people.size and link(tree, to) == at and host(tree, to) == from

  prove not tree.households[at].took_in(from)
  prove tree.households[at].took_in(to)
}

// A hop leads on to a guest, or else stays within the household that took `from` in.
spec fn is_onward_or_back(tree: Family, from: Id, hop: Hop) -> Bool {
  require from < tree.people.size

  to = hop.to
  to < tree.people.size
    and (to == you
      or to == from
      or (host(tree, to) == from and hop.step == last_step(tree, to))
      or (from != you and (to == host(tree, from) or host(tree, to) == host(tree, from))))
}

proof fn hop_is_onward_or_back(tree: Family, at: Size, from: Id, hop: Hop) {
  require at < tree.households.size and from < tree.people.size
  require tree.households[at].has(from) and tree.households[at].has(hop.to)
  require hop.step == step_within(tree.households[at], from, hop.to)
  claim is_onward_or_back(tree, from, hop)

  if from != hop.to and (from == you or link(tree, from) != at) { leads_on(tree, at, from, hop.to) }
}

// Whether `reached` has every guest of the people in `hosts`.
spec fn has_guests(tree: Family, reached: [Id], hosts: [Id]) -> Bool {
  every id in 1..tree.people.size {
    if hosts.has(host(tree, id)) { reached.has(id) }
  }
}

proof fn everyone_is_reached(tree: Family, reached: [Id], id: Id) {
  require id < tree.people.size and reached.has(you) and has_guests(tree, reached, reached)
  claim reached.has(id)
  decreases id

  if id != you { everyone_is_reached(tree, reached, host(tree, id)) }
}

// A step says truly what two people of one household are to each other.
proof fn last_step_is_a_hop(tree: Family, id: Id) {
  require 0 < id < tree.people.size
  claim every step: Step {
    is_hop(tree, host(tree, id), Hop { step, to: id }) == (step == last_step(tree, id))
  }

  prove every at, household in tree.households {
    if household.has(id) and household.has(host(tree, id)) {
      household.took_in(id) and at == link(tree, id)
    }
  }
}

proof fn route_to_is_a_route(tree: Family, id: Id) {
  require id < tree.people.size
  claim is_route(tree, route_to(tree, id)) and end_of(route_to(tree, id)) == id
  decreases id

  if id == you { return }
  from = host(tree, id)
  route_to_is_a_route(tree, from)
  last_step_is_a_hop(tree, id)
  if from != you {
    route_to_is_a_route(tree, host(tree, from))
    prove every at, it in tree.households {
      if it.has(host(tree, from)) and it.has(id) { it.took_in(id) and at == link(tree, id) }
    }

    prove not tree.households.any(it => it.has(host(tree, from)) and it.has(id))
  }
}

proof fn every_route_is_found(tree: Family, route: [Hop]) {
  require is_route(tree, route)
  claim end_of(route) < tree.people.size and route == route_to(tree, end_of(route))
  decreases route.size

  if route.size == 0 { return }
  (before, hop) = (route[..route.size - 1], route[route.size - 1])
  from = end_of(before)
  every_route_is_found(tree, before)
  prove is_hop(tree, from, hop) and from != hop.to
  prove any it in tree.households { it.has(from) and it.has(hop.to) }
  at = tree.households.find_where(it => it.has(from) and it.has(hop.to)) else return
  if from != you {
    route_to_is_a_route(tree, host(tree, from))
    prove before[..before.size - 1] == route_to(tree, host(tree, from))
  }

  leads_on(tree, at, from, hop.to)
  last_step_is_a_hop(tree, hop.to)
}
