// Puts each generation of a tree in an order from left to right, so that few lines cross.
import ./family { Family, Household, Id, you }
import ./kinship { generation_along, routes_from }

// People who are joined by marriages, side by side. Nobody marries more than twice, so everyone can
// stand next to each of their partners.
pub type Chain = List<Id>

// The chains of each generation, with the eldest generation first.
pub fn order(tree: Family) -> List<List<Chain>> {
  generations = routes_from(tree, you).map(route => generation_along(route))
  top = generations.min() else panic("a family is never empty")
  bottom = generations.max() else panic("a family is never empty")
  households = tree.households.filter(it => it.parents.size + it.children.size >= 2)
  all = chains(tree)

  // The first pass adds the chains in the order that they joined, which keeps the picture steady
  // from turn to turn. The others give each chain a chance to move.
  var rows = List.filled(bottom - top + 1, List<Chain>())
  for _ in 0..3 {
    for chain in all {
      move_to_best_place(edit rows, generations[chain[0]] - top, chain, households)
    }
  }

  rows
}

fn chains(tree: Family) -> List<Chain> {
  var found = List<Chain>()
  for id in 0..tree.people.size {
    if tree.partners_of(id).size == 2 or found.any(chain => chain.has(id)) { continue }
    var chain: Chain = [id]
    while tree.partners_of(chain[chain.size - 1]).first_where(it => not chain.has(it))
        is some(next) {
      chain.push(next)
    }

    found.push(chain)
  }

  found.sorted_by(chain => chain.min() else 0)
}

fn move_to_best_place(
  edit rows: List<List<Chain>>,
  row: Int,
  chain: Chain,
  households: [Household],
) {
  others = rows[row].filter(other => not other.has(chain[0]))
  var best = copy rows[row]
  var least = if others.size < best.size { untidiness(rows, households) } else { Int.max_value() }
  for at in reverse 0..=others.size {
    for facing in [copy chain, chain.reversed()] {
      rows[row] = others[..at] + [facing] + others[at..]
      cost = untidiness(rows, households)
      if cost < least { (best, least) = (copy rows[row], cost) }
    }
  }

  rows[row] = best
}

// Where a household's members are, with each row centered. Anyone not yet placed is left out.
data Span { row: Int, stem: Int?, children: List<Int> }

// A crossing is far worse than a long line.
fn untidiness(rows: [List<Chain>], households: [Household]) -> Int {
  places = centered_places(rows)
  spans = households.filter_map(household => span_of(household, places))
  spans.sum(span => length(span) + 100 * spans.sum(other => crossings(span, other)))
}

// Each person's row and position. Neighbors are 4 apart, so that every midpoint is a whole number.
fn centered_places(rows: [List<Chain>]) -> Map<Id, (Int, Int)> {
  var places = Map<Id, (Int, Int)>()
  for row, row_chains in rows {
    ids = row_chains.flat_map(chain => chain)
    for at, id in ids { places[id] = (row, 4 * at - 2 * ids.size) }
  }

  places
}

fn span_of(household: Household, places: Map<Id, (Int, Int)>) -> Span? {
  parents = household.parents.filter_map(id => places.get(id)?.1)
  children = household.children.filter_map(id => places.get(id))
  stem = if parents.is_empty() { none } else { some(parents.sum() / parents.size) }
  Span { row: (try children.first()).0, stem, children: children.map(place => place.1).sorted() }
}

fn length(span: Span) -> Int {
  (left, right) = (span.children[0], span.children[span.children.size - 1])
  detour = span.stem.map(stem => (2 * stem - left - right).abs() / 2) else 0
  2 * (right - left) + detour
}

// How many of `other`'s children are in the way of `span`'s lines.
fn crossings(span: Span, other: Span) -> Int {
  if span.row != other.row or span == other { return 0 }
  (left, right) = (span.children[0], span.children[span.children.size - 1])
  other.children.count(child => match (span.stem, other.stem) {
    (some(mine), some(theirs)) => if mine < theirs { child < right } else { child > left }
    else => left < child < right
  })
}
