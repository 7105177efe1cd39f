// How two people are related. Each newcomer is tied to just one household, so there's only one
// route between any two people, and its shape says what they are to each other.
import ./family { Family, Household, Id, you }

part proofs/blood
part proofs/routes

// A move within one household: to a parent, to a child, to a full sibling or to a partner.
pub type Step = up | down | sibling | partner

pub data Hop { step: Step, to: Id }

spec fn is_hop(tree: Family, from: Id, hop: Hop) -> Bool {
  match hop.step {
    :up => tree.is_parent(hop.to, from)
    :down => tree.is_parent(from, hop.to)
    :sibling => tree.are_full_siblings(from, hop.to)
    :partner => tree.are_partners(from, hop.to)
  }
}

spec fn end_of(route: [Hop]) -> Id {
  if route.size == 0 { you } else { route[route.size - 1].to }
}

// Whether each hop from you is what it says, and no two in a row stay within one household.
spec fn is_route(tree: Family, route: [Hop]) -> Bool {
  if route.size == 0 { return true }
  (before, hop) = (route[..route.size - 1], route[route.size - 1])
  is_route(tree, before)
    and is_hop(tree, end_of(before), hop)
    and (before.size == 0
      or not tree.households.any(
        it => it.has(end_of(before[..before.size - 1])) and it.has(hop.to)
      ))
}

// There's exactly one route from you to each person.
pub proof fn only_one_route(tree: Family, id: Id, route: [Hop]) {
  require id < tree.people.size
  claim (is_route(tree, route) and end_of(route) == id) == (route == route_to(tree, id))

  route_to_is_a_route(tree, id)
  if is_route(tree, route) { every_route_is_found(tree, route) }
}

// The route from `start` to each person, by id.
pub fn routes_from(tree: Family, start: Id) -> List<List<Hop>> {
  require start < tree.people.size
  claim result.size == tree.people.size
  claim if start == you {
    every id, route in result { route == route_to(tree, id) }
  }

  var routes = List.filled(tree.people.size, List<Hop>())
  var reached: List<Id> = [start], visited = 0
  while visited < reached.size {
    invariant if start == you {
      every id in reached { routes[id] == route_to(tree, id) }
    }

    invariant if start == you {
      every id in reached { id == you or reached[..visited].has(host(tree, id)) }
    }

    invariant if start == you { has_guests(tree, reached, reached[..visited]) }

    from = reached[visited]
    spec done = reached[..visited]
    visited += 1
    onward = hops_from(tree, from)
    for at, hop in onward {
      invariant reached.has(start) and every id in reached { id < tree.people.size }
      invariant if start == you {
        every id in reached { routes[id] == route_to(tree, id) }
      }

      invariant if start == you {
        every id in reached {
          id == you or done.has(host(tree, id)) or host(tree, id) == from
        }
      }

      invariant if start == you { has_guests(tree, reached, done) }
      invariant every earlier in onward[..at] { reached.has(earlier.to) }

      if reached.has(hop.to) { continue }

      // Those behind `from` were reached with it, so anyone new is one of its guests.
      prove if start == you {
        host(tree, hop.to) == from and hop.step == last_step(tree, hop.to)
      }

      reached.push(hop.to)
      routes[hop.to] = routes[from] + [hop]
    }
  }

  prove if start == you {
    every id in 0..tree.people.size { reached.has(id) }
  } by {
    prove every id in 0..tree.people.size { reached.has(id) } by {
      everyone_is_reached(tree, reached, id)
    }
  }

  routes
}

fn hops_from(tree: Family, from: Id) -> List<Hop> {
  require from < tree.people.size
  claim every hop in result { is_onward_or_back(tree, from, hop) }
  claim every id in 1..tree.people.size {
    if host(tree, id) == from {
      any hop in result { hop.to == id }
    }
  }

  var found = List<Hop>()
  for at, household in tree.households {
    invariant every hop in found { is_onward_or_back(tree, from, hop) }
    invariant every id in 1..tree.people.size {
      if host(tree, id) == from and link(tree, id) < at {
        any hop in found { hop.to == id }
      }
    }

    within = hops_within(household, from)
    prove every hop in within { is_onward_or_back(tree, from, hop) } by {
      hop_is_onward_or_back(tree, at, from, hop)
    }

    found.append(within)
  }

  found
}

fn hops_within(household: Household, from: Id) -> List<Hop> {
  proved require every id in household.parents { not household.children.has(id) }
  claim every hop in result {
    household.has(from)
      and household.has(hop.to)
      and hop.step == step_within(household, from, hop.to)
  }

  claim every id: Id {
    if household.has(from) and household.has(id) {
      any hop in result { hop.to == id }
    }
  }

  if household.children.has(from) {
    hops(:up, household.parents) + hops(:sibling, household.children)
  } else if household.parents.has(from) {
    hops(:partner, household.parents) + hops(:down, household.children)
  } else {
    []
  }
}

fn hops(step: Step, ids: [Id]) -> List<Hop> { ids.map(to => Hop { step, to }) }

// A blood tie, as the generations up to the nearest shared ancestor and then down again. A sister
// is 1 up and 1 down, an aunt 2 and 1, and a first cousin 2 and 2. The tie is a half one if the two
// lines come from different marriages of that ancestor.
pub data Blood { up: Int, down: Int, is_half: Bool = false }

// Returns none if the route passes through a marriage.
pub fn blood_along(route: [Hop]) -> Blood? {
  claim every blood: Blood {
    (result == blood) == spells(route, blood.up, blood.down, blood.is_half)
  }

  if route.any(hop => hop.step == :partner) { return none }
  up = route.count(hop => hop.step == :up)
  down = route.count(hop => hop.step == :down)
  if route.any(hop => hop.step == :sibling) { return Blood { up: up + 1, down: down + 1 } }
  Blood { up, down, is_half: up > 0 and down > 0 }
}

// These say what a blood tie to you is, as a genealogist would, and know nothing of routes.

spec fn is_ancestor(tree: Family, id: Id, generations: Int) -> Bool {
  decreases max(generations, 0)

  if generations <= 0 { return generations == 0 and id == you }
  any child in 0..tree.people.size {
    tree.is_parent(id, child) and is_ancestor(tree, child, generations - 1)
  }
}

pub spec fn are_half_siblings(tree: Family, a: Id, b: Id) -> Bool {
  a != b and not tree.are_full_siblings(a, b) and any parent in 0..tree.people.size {
    tree.is_parent(parent, a) and tree.is_parent(parent, b)
  }
}

// Your kin are you and your ancestors, their sisters and brothers, and all who descend from those.
pub spec fn is_kin(tree: Family, id: Id, up: Int, down: Int, is_half: Bool) -> Bool {
  decreases max(down, 0)

  if down <= 0 {
    return down == 0 and not is_half and is_ancestor(tree, id, up)
  }

  if down == 1 and up > 0 {
    return any ancestor in 0..tree.people.size {
      is_ancestor(tree, ancestor, up - 1)
        and if is_half {
          are_half_siblings(tree, ancestor, id)
        } else {
          tree.are_full_siblings(ancestor, id)
        }
    }
  }

  any parent in 0..tree.people.size {
    tree.is_parent(parent, id) and is_kin(tree, parent, up, down - 1, is_half)
  }
}

// The nearest ties are what their names say.
pub proof fn nearest_kin(tree: Family, id: Id, tie: Blood?) {
  require id < tree.people.size and is_tie(tree, id, tie)
  claim (tie is some(Blood { up: 0, down: 0, .. })) == (id == you)
  claim (tie is some(Blood { up: 1, down: 0, .. })) == tree.is_parent(id, you)
  claim (tie is some(Blood { up: 1, down: 1, is_half: false })) == tree.are_full_siblings(you, id)
  claim (tie is some(Blood { up: 1, down: 1, is_half: true })) == are_half_siblings(tree, you, id)
  claim if tie is some(it) {
    is_kin(tree, id, it.up, it.down, it.is_half)
      and it.up >= 0
      and it.down >= 0
      and (it.down > 0 or not it.is_half)
  }

  prove is_ancestor(tree, you, 0)
  prove is_kin(tree, id, 0, 0, false) == (tie == Blood { up: 0, down: 0 })
  prove is_kin(tree, id, 1, 0, false) == (tie == Blood { up: 1, down: 0 })
  prove is_kin(tree, id, 1, 1, false) == (tie == Blood { up: 1, down: 1 })
  prove is_kin(tree, id, 1, 1, true) == (tie == Blood { up: 1, down: 1, is_half: true })

  if tie is some(it) { kin_is_read(tree, id, it.up, it.down, it.is_half) }
}

// Whether `id` is your kin in the way that `tie` says, and in no other.
pub spec fn is_tie(tree: Family, id: Id, tie: Blood?) -> Bool {
  every blood: Blood {
    is_kin(tree, id, blood.up, blood.down, blood.is_half) == (tie == blood)
  }
}

// The blood tie of each person to `start`, by id.
pub fn blood_ties(tree: Family, start: Id) -> List<Blood?> {
  require start < tree.people.size
  claim result.size == tree.people.size
  claim if start == you {
    every id, tie in result { is_tie(tree, id, tie) }
  }

  routes = routes_from(tree, start)
  ties = routes.map(route => blood_along(route))
  prove every id, tie in ties {
    if start == you { is_tie(tree, id, tie) }
  } by {
    route_gives_tie(tree, id, routes[id], tie)
  }

  ties
}

// How many generations below its start a route ends. An ancestor's is negative.
pub fn generation_along(route: [Hop]) -> Int {
  route.count(hop => hop.step == :down) - route.count(hop => hop.step == :up)
}
