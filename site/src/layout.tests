import ./cards { Move }
import ./draft { Game }
import ./helpers { Growth, join, man, small_or_full, trio, woman }

test "an only child stands below the middle of her parents" {
  layout = lay_out(trio())
  expect layout.cells.map(cell => (cell.column, cell.row)) == [(1, 1), (0, 0), (2, 0)]
  expect (layout.columns, layout.rows) == (4, 2)
}

test "two sisters share one branch" {
  var tree = trio()
  join(edit tree, woman("Sis", 20), :sibling, "Ada")
  expect lay_out(tree).branches.map(it => (it.left, it.stem, it.right)) == [(0, some(1), 2)]
}

test "nobody overlaps or is outside the grid" (steps: List<Growth>, seed: u32) {
  layout = lay_out(small_or_full(steps, seed))
  for id, cell in layout.cells {
    expect 0 <= cell.column <= layout.columns - 2 and 0 <= cell.row < layout.rows
    for other in layout.cells[..id] {
      expect other.row != cell.row or (other.column - cell.column).abs() >= 2
    }
  }
}

test "partners are side by side, and children are in the row below" (
  steps: List<Growth>,
  seed: u32,
) {
  tree = small_or_full(steps, seed)
  cells = lay_out(tree).cells
  for a, cell in cells {
    for b, other in cells {
      if tree.is_parent(a, b) { expect other.row == cell.row + 1 }
      if tree.are_partners(a, b) {
        expect other.row == cell.row and (other.column - cell.column).abs() == 2
      }
    }
  }
}

test "two households' lines never run together" (steps: List<Growth>, seed: u32) {
  all = lay_out(small_or_full(steps, seed)).branches
  for at, a in all {
    for b in all[..at] {
      expect a.row != b.row or a.lane != b.lane or a.right < b.left or b.right < a.left
    }
  }
}

// Whether a stem comes down as far as the line to another household's child, in the same column.
fn has_stem_on_wrong_child(layout: Layout) -> Bool {
  layout.branches.any(a => layout.branches.any(b => {
    not a.is_stem_aside
      and a.at != b.at
      and a.row == b.row
      and a.lane >= b.lane
      and b.household.children.any(id => a.stem == layout.cells[id].column)
  }))
}

test "a half brother who stands below your parents doesn't look like their son" {
  var tree = trio()
  join(edit tree, woman("Gran", 76), :parent, "Mom")
  join(edit tree, man("Gramps", 79), :parent, "Mom")
  for _ in 0..2 { join(edit tree, man("Bro", 14), :sibling, "Ada") }
  join(edit tree, man("Step", 40), :second_spouse, "Mom")
  join(edit tree, man("Pop", 77), :parent, "Dad")
  for _ in 0..4 { join(edit tree, man("Half", 13), :child, "Step") }
  join(edit tree, woman("Aunt", 51), :sibling, "Mom")
  for _ in 0..2 { join(edit tree, woman("Coz", 29), :child, "Aunt") }
  layout = lay_out(tree)
  expect not has_stem_on_wrong_child(layout) and layout.branches.all(it => not it.is_stem_aside)
}

test "no stem seems to lead to another household's child" (steps: List<Growth>, seed: u32) {
  expect not has_stem_on_wrong_child(lay_out(small_or_full(steps, seed)))
}

test "where two branches have to cross, one stem steps aside" {
  var game = Game(47, woman("Ada", 27), edition: :second)
  while not game.is_over() { game.play(Move { card: 0 }) }
  layout = lay_out(game.players[1].tree)
  expect not has_stem_on_wrong_child(layout) and layout.branches.count(it => it.is_stem_aside) == 1
}
