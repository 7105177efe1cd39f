import ./helpers { Growth, grow, join, trio, woman }

test "an only child stands below the middle of her parents" {
  layout = lay_out(trio())
  expect layout.cells.map(cell => (cell.column, cell.row)) == [(1, 1), (0, 0), (2, 0)]
  expect (layout.columns, layout.rows) == (4, 2)
}

test "two sisters share one branch" {
  var tree = trio()
  join(edit tree, woman("Sis", 20), :sibling, "Ada")
  expect lay_out(tree).branches.map(it => (it.left, it.stem, it.right)) == [(0, some(1), 2)]
}

test "nobody overlaps or is outside the grid" (steps: List<Growth>) {
  layout = lay_out(grow(steps))
  for id, cell in layout.cells {
    expect 0 <= cell.column <= layout.columns - 2 and 0 <= cell.row < layout.rows
    for other in layout.cells[..id] {
      expect other.row != cell.row or (other.column - cell.column).abs() >= 2
    }
  }
}

test "partners are side by side, and children are in the row below" (steps: List<Growth>) {
  tree = grow(steps)
  cells = lay_out(tree).cells
  for a, cell in cells {
    for b, other in cells {
      if tree.is_parent(a, b) { expect other.row == cell.row + 1 }
      if tree.are_partners(a, b) {
        expect other.row == cell.row and (other.column - cell.column).abs() == 2
      }
    }
  }
}

test "two households' lines never run together" (steps: List<Growth>) {
  all = lay_out(grow(steps)).branches
  for at, a in all {
    for b in all[..at] {
      expect a.row != b.row or a.lane != b.lane or a.right < b.left or b.right < a.left
    }
  }
}
