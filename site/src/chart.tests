import ./helpers { Growth, join, man, small_or_full, sprawl, trio, woman }
import ./tracing { Area, Point, Stroke, bundles, strokes }

test "a couple's line runs from their rings to each of their children" {
  var tree = trio()
  join(edit tree, man("Bro", 20), :sibling, "Ada")
  grid = lay_out(tree)
  expect [0, 1, 2, 3].map(id => center(id, grid)) == [(-60, 46), (-60, -100), (60, -100), (60, 46)]
  expect descent(grid.branches[0], grid) == "M-60 -1H60M0 -94V-1M-60 -1V12M60 -1V12"
  expect descent(Branch { ..grid.branches[0], is_stem_aside: true }, grid)
    .contains("M0 -94V-8H-30V-1")
}

test "sisters whose parents aren't pictured have a line with no stem" {
  var tree = Family(woman("Ada", 27))
  join(edit tree, woman("Sis", 20), :sibling, "Ada")
  grid = lay_out(tree)
  expect descent(grid.branches[0], grid) == "M-60 -67H60M-60 -67V-54M60 -67V-54"
}

fn drawn(grid: Layout) -> List<Stroke> {
  grid.branches.flat_map(branch => strokes(descent(branch, grid)))
}

// The households that a player finds by following each line to its ends. A line ends at the top of
// a child's face, and under a single parent's label or halfway between a couple.
fn households_shown(tree: Family) -> List<Household> {
  grid = lay_out(tree)
  everyone = List.filled_by(tree.people.size, id => Id(id))
  bundles(drawn(grid)).map(bundle => {
    ends = bundle.flat_map(stroke => [stroke.from, stroke.to])
    Household {
      parents: everyone.filter(id => {
        (x, y) = center(id, grid)
        [(x, y + 84), (x - 60, y + 6), (x + 60, y + 6)].any(it => {
          ends.has(Point { x: it.0, y: it.1 })
        })
      }),
      children: everyone.filter(id => {
        (x, y) = center(id, grid)
        ends.has(Point { x, y: y - 34 })
      }),
    }
  })
}

fn ties_shown(tree: Family) -> List<Text> {
  households_shown(tree).map(household => {
    [household.parents, household.children]
      .map(ids => ids.map(id => tree.people[id].name).join(" "))
      .join(" > ")
  })
}

test "a father whose line crosses two brothers' line is his own daughter's father alone" {
  var tree = trio()
  join(edit tree, woman("Nell", 38), :second_spouse, "Dad")
  join(edit tree, man("Pablo", 34), :sibling, "Dad")
  join(edit tree, man("Tomas", 75), :parent, "Nell")
  join(edit tree, man("Boris", 75), :parent, "Mom")
  join(edit tree, man("Jin", 68), :second_spouse, "Mom")
  expect ties_shown(tree).sorted()
    == [" > Dad Pablo", "Boris > Mom", "Mom Dad > Ada", "Tomas > Nell"]
}

test "three pairs of siblings in the top row each have a whole line of their own" {
  var tree = trio()
  join(edit tree, woman("Nell", 38), :second_spouse, "Dad")
  join(edit tree, man("Pablo", 34), :sibling, "Dad")
  join(edit tree, woman("Jade", 40), :sibling, "Nell")
  join(edit tree, woman("Bea", 45), :sibling, "Mom")
  join(edit tree, man("Max", 4), :child, "Ada")
  expect ties_shown(tree).sorted()
    == [" > Dad Pablo", " > Mom Bea", " > Nell Jade", "Ada > Max", "Mom Dad > Ada"]
  expect_whole_lines(tree)
}

test "a line to three children has no hop or gap" {
  var tree = trio()
  join(edit tree, woman("Sis", 20), :sibling, "Ada")
  join(edit tree, man("Bro", 22), :sibling, "Ada")
  expect ties_shown(tree) == ["Mom Dad > Ada Sis Bro"]
  expect drawn(lay_out(tree)).all(stroke => not stroke.is_hop)
}

test "following the lines leads to each household's own people, and to nobody else" (
  steps: List<Growth>,
  seed: u32,
) {
  expect_true_lines(small_or_full(steps, seed))
}

test "every line is well inside the picture" (steps: List<Growth>, seed: u32) {
  expect_whole_lines(small_or_full(steps, seed))
}

// Few families have three lanes or a stem that steps aside, so this takes many.
test "the lines are true and whole in 600 full portraits" {
  set_time_limit(120s)
  for seed in 0..600 {
    tree = sprawl(u32(seed))
    expect_true_lines(tree)
    expect_whole_lines(tree)
  }
}

fn expect_true_lines(tree: Family) {
  real = tree.households.filter(it => {
    not it.children.is_empty() and it.parents.size + it.children.size >= 2
  })

  expect households_shown(tree).sorted_by(it => it.children) == real.sorted_by(it => it.children)

  // Each hop has one line through its middle, which goes on well past it, and nothing else near.
  all = drawn(lay_out(tree))
  for hop in all.filter(it => it.is_hop) {
    arch = hop.area()
    near = all.filter(it => it.area().gap(arch) < 5 and not it.meets(hop)).map(it => it.area())
    expect near is [under]
      and under.left == under.right
      and 2 * under.left == arch.left + arch.right
    expect near[0].top <= arch.top - 5 and near[0].bottom >= arch.bottom + 10
  }
}

fn expect_whole_lines(tree: Family) {
  grid = lay_out(tree)
  (width, height) = picture_size(grid)
  for stroke in drawn(grid) {
    Area { left, top, right, bottom } = stroke.area()
    expect max(-left, right) + 10 <= width / 2 and max(-top, bottom) + 10 <= height / 2
  }
}
