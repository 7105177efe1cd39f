import ./helpers { join, man, trio, woman }

test "a couple's line runs from their rings to each of their children" {
  var tree = trio()
  join(edit tree, man("Bro", 20), :sibling, "Ada")
  grid = lay_out(tree)
  expect [0, 1, 2, 3].map(id => center(id, grid)) == [(-60, 46), (-60, -100), (60, -100), (60, 46)]
  expect descent(grid.branches[0], grid) == "M-60 -1H60M0 -94V-1M-60 -1V12M60 -1V12"
  expect descent(Branch { ..grid.branches[0], is_stem_aside: true }, grid).contains("M7 -94V-1")
}

test "sisters whose parents aren't pictured have a line with no stem" {
  var tree = Family(woman("Ada", 27))
  join(edit tree, woman("Sis", 20), :sibling, "Ada")
  grid = lay_out(tree)
  expect descent(grid.branches[0], grid) == "M-60 -74H60M-60 -74V-61M60 -74V-61"
}
