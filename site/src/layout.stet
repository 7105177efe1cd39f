// Lays a family tree out on a grid. Its columns are half as wide as a person, so that an only child
// can stand right below the middle of a couple.
import ./family { Family, Household, Id }
import ./ordering { Chain, order }

pub data Cell { column: Int, row: Int }

// The lines from a household's parents down to its children. They run along one of the lanes above
// the children's row, from `left` to `right`. The stem comes down from the middle of the parents.
pub data Branch {
  key at: Size,
  household: Household,
  row: Int,
  stem: Int?,
  left: Int,
  right: Int,
  lane: Int = 0,
  // When two branches cross, no order of lanes may keep a stem off the line to the other's child.
  // The stem then steps to one side, above the lanes.
  is_stem_aside: Bool = false,
}

// `cells` has an entry for each person, by id.
pub data Layout { cells: List<Cell>, branches: List<Branch>, columns: Int, rows: Int }

pub fn lay_out(tree: Family) -> Layout {
  rows = order(tree)
  positions = settle(tree, rows)
  leftmost = positions.min() else panic("a family is never empty")
  var cells = List.filled(tree.people.size, Cell { column: 0, row: 0 })
  for row, chains in rows {
    var next_free = 0
    for chain in chains {
      start = max(next_free, (positions[chain[0]] - leftmost).round().to_int_clamped(0, 999))
      for at, id in chain { cells[id] = Cell { column: start + 2 * at, row } }
      next_free = start + 2 * chain.size
    }
  }

  columns = (cells.map(cell => cell.column).max() else 0) + 2
  Layout { cells, branches: in_lanes(branches(tree, cells), cells), columns, rows: rows.size }
}

// Lets parents and children draw toward each other, as if on springs, and returns each person's
// position by id.
fn settle(tree: Family, rows: [List<Chain>]) -> List<F64> {
  var positions = List.filled(tree.people.size, 0.0)
  for _ in 0..40 {
    for chains in rows {
      wishes = chains.map(chain => positions[chain[0]] + pull_on(chain, tree, positions))
      for index, start in without_overlap(chains, wishes) {
        for at, id in chains[index] { positions[id] = start + 2.0 * F64(at) }
      }
    }
  }

  positions
}

// How far the chain would have to move to line up with its parents, its siblings and its children.
fn pull_on(chain: Chain, tree: Family, positions: [F64]) -> F64 {
  var pulls = List<F64>()
  for household in tree.households {
    children = middle(household.children, positions) else continue
    stem = middle(household.parents, positions) else children
    if household.parents.any(id => chain.has(id)) { pulls.push(children - stem) }
    if household.parents.size + household.children.size < 2 { continue }
    for id in household.children {
      if chain.has(id) { pulls.push(stem - positions[id]) }
    }
  }

  if pulls.is_empty() { 0.0 } else { pulls.sum() / F64(pulls.size) }
}

fn middle(ids: [Id], positions: [F64]) -> F64? {
  if ids.is_empty() { none } else { ids.sum(id => positions[id]) / F64(ids.size) }
}

// Chains that are pressed together and move as one. `start` is where the first would like to be.
data Huddle { start: F64, width: F64, count: Int }

// Returns where each chain starts, as near to its wish as its neighbors allow.
fn without_overlap(chains: [Chain], wishes: [F64]) -> List<F64> {
  var huddles = List<Huddle>()
  for at, chain in chains {
    var huddle = Huddle { start: wishes[at], width: 2.0 * F64(chain.size), count: 1 }
    while huddles.last() is some(last) and last.start + last.width > huddle.start {
      huddle = merged(last, huddle)
      huddles.pop()
    }

    huddles.push(huddle)
  }

  var starts = List<F64>()
  for huddle in huddles {
    var start = huddle.start
    for _ in 0..huddle.count {
      starts.push(start)
      start += 2.0 * F64(chains[starts.size - 1].size)
    }
  }

  starts
}

fn merged(left: Huddle, right: Huddle) -> Huddle {
  count = left.count + right.count
  total = left.start * F64(left.count) + (right.start - left.width) * F64(right.count)
  Huddle { start: total / F64(count), width: left.width + right.width, count }
}

fn branches(tree: Family, cells: [Cell]) -> List<Branch> {
  var found = List<Branch>()
  for at, household in tree.households {
    (parents, children) = (household.parents, household.children)
    if children.is_empty() or parents.size + children.size < 2 { continue }
    var ends = children.map(id => cells[id].column)
    var stem: Int? = none
    if not parents.is_empty() { stem = parents.sum(id => cells[id].column) / parents.size }
    if stem is some(column) { ends.push(column) }
    ends.sort()
    row = cells[children[0]].row
    found.push(Branch { at, household, row, stem, left: ends[0], right: ends[ends.size - 1] })
  }

  found
}

// Gives branches that overlap different lanes, from the top down, so that two households never look
// like one.
fn in_lanes(take unplaced: List<Branch>, cells: [Cell]) -> List<Branch> {
  var waiting = unplaced, placed = List<Branch>()
  while not waiting.is_empty() {
    costs = waiting.map(upper => waiting.sum(lower => cost_of_going_above(upper, lower, cells)))
    next = waiting.remove(costs.find(costs.sorted()[0]) else panic("the least cost is a cost"))
    in_the_way = placed.filter(it => it.row == next.row and overlap(it, next))
    lane = in_the_way.map(it => it.lane + 1).max() else 0
    is_stem_aside = in_the_way.any(upper => has_child_at(upper, next.stem, cells))
    placed.push(Branch { ..next, lane, is_stem_aside })
  }

  placed.sorted_by(branch => branch.at)
}

fn overlap(a: Branch, b: Branch) -> Bool { a.left <= b.right and b.left <= a.right }

// The lower branch's stem may have to cross the upper one. That's far worse right above one of the
// upper one's children, where the stem would seem to lead to that child.
fn cost_of_going_above(upper: Branch, lower: Branch, cells: [Cell]) -> Int {
  stem = lower.stem else return 0
  if upper.at == lower.at or upper.row != lower.row { return 0 }
  if has_child_at(upper, stem, cells) { return 100 }
  if upper.left <= stem <= upper.right { 1 } else { 0 }
}

fn has_child_at(branch: Branch, column: Int?, cells: [Cell]) -> Bool {
  branch.household.children.any(id => cells[id].column == column)
}
