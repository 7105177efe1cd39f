// How two people are related. Each newcomer is tied to just one household, so there's only one
// route between any two people, and its shape says what they are to each other.
import ./family { Family, Household, Id }

// A move within one household: to a parent, to a child, to a full sibling or to a partner.
pub type Step = up | down | sibling | partner

pub data Hop { step: Step, to: Id }

// The route from `start` to each person, by id.
pub fn routes_from(tree: Family, start: Id) -> List<List<Hop>> {
  var routes = List.filled(tree.people.size, List<Hop>())
  var reached: List<Id> = [start], visited = 0
  while visited < reached.size {
    from = reached[visited]
    visited += 1
    for hop in tree.households.flat_map(household => hops_within(household, from)) {
      if reached.has(hop.to) { continue }
      reached.push(hop.to)
      routes[hop.to] = routes[from] + [hop]
    }
  }

  routes
}

fn hops_within(household: Household, from: Id) -> List<Hop> {
  if household.children.has(from) {
    hops(:up, household.parents) + hops(:sibling, household.children)
  } else if household.parents.has(from) {
    hops(:partner, household.parents) + hops(:down, household.children)
  } else {
    []
  }
}

fn hops(step: Step, ids: [Id]) -> List<Hop> { ids.map(to => Hop { step, to }) }

// A blood tie, as the generations up to the nearest shared ancestor and then down again. A sister
// is 1 up and 1 down, an aunt 2 and 1, and a first cousin 2 and 2. The tie is a half one if the two
// lines come from different marriages of that ancestor.
pub data Blood { up: Int, down: Int, is_half: Bool = false }

// Returns none if the route passes through a marriage.
pub fn blood_along(route: [Hop]) -> Blood? {
  if route.any(hop => hop.step == :partner) { return none }
  up = route.count(hop => hop.step == :up)
  down = route.count(hop => hop.step == :down)
  if route.any(hop => hop.step == :sibling) { return Blood { up: up + 1, down: down + 1 } }
  Blood { up, down, is_half: up > 0 and down > 0 }
}

// The blood tie of each person to `start`, by id.
pub fn blood_ties(tree: Family, start: Id) -> List<Blood?> {
  routes_from(tree, start).map(route => blood_along(route))
}

// How many generations below its start a route ends. An ancestor's is negative.
pub fn generation_along(route: [Hop]) -> Int {
  route.count(hop => hop.step == :down) - route.count(hop => hop.step == :up)
}
