import ./cards { Role, placements }
import ./edition { Edition }
import ./family { Person }
import ./helpers { dealt, join, man, sprawl, trio, usable_picks, woman }
import ./kinship { blood_ties }
import ./scoring { score }

fn is_ready(goal: Goal, tree: Family, picks_left: Int = 9, edition: Edition = :fourth) -> Bool {
  has_groundwork(goal, tree, blood_ties(tree, you), usable_picks(tree, picks_left, edition))
}

fn trio_and(guest: Person, role: Role, anchor: Str) -> Family {
  var tree = trio()
  join(edit tree, guest, role, anchor)
  tree
}

expect Goal.all.all(goal => not is_ready(goal, trio()))

test "a grandparent is groundwork only if some card is old enough to be their parent" {
  expect is_ready(:forebear, trio_and(woman("Gran", 81), :parent, "Mom"))
  expect not is_ready(:forebear, trio_and(woman("Gran", 82), :parent, "Mom"))
}

test "a little uncle needs a small brother or a big enough daughter, and not a sister" {
  expect is_ready(:young_uncle, trio_and(man("Bro", 8), :child, "Mom"))
  expect not is_ready(:young_uncle, trio_and(man("Bro", 9), :child, "Mom"))
  expect not is_ready(:young_uncle, trio_and(woman("Sis", 8), :child, "Mom"))
  expect is_ready(:young_uncle, trio_and(woman("Kid", 8), :child, "Ada"))
  expect not is_ready(:young_uncle, trio_and(woman("Kid", 7), :child, "Ada"))
  expect not is_ready(:young_uncle, trio_and(man("Kid", 8), :child, "Ada"))
}

test "groundwork needs a pick for each card to come, and a seat if nobody can go home" {
  var tree = trio_and(woman("Aunt", 37), :sibling, "Mom")
  expect is_ready(:cousins, tree, picks_left: 1) and not is_ready(:cousins, tree, picks_left: 0)
  expect is_ready(:removed, tree, picks_left: 2) and not is_ready(:removed, tree, picks_left: 1)
  expect not is_ready(:removed, trio_and(woman("Aunt", 36), :sibling, "Mom"))

  join(edit tree, man("P4", 30), :spouse, "Ada")
  for id in 5..16 {
    expect is_ready(:cousins, tree, edition: :third)
    expect is_ready(:removed, tree, edition: :third) == (id < 15)
    join(edit tree, man("P{id}", 30), :second_spouse, "P{id - 1}")
  }

  expect not is_ready(:cousins, tree, edition: :third)
  expect is_ready(:cousins, tree) and is_ready(:removed, tree)
  expect not is_ready(:removed, tree, picks_left: 1)
}

test "a half aunt is groundwork for cousins, and a sister isn't" {
  var tree = trio_and(woman("Gran", 75), :parent, "Mom")
  join(edit tree, man("Gramps", 75), :parent, "Mom")
  join(edit tree, man("Pop", 70), :second_spouse, "Gran")
  join(edit tree, woman("Aunt", 45), :child, "Pop")
  expect is_ready(:cousins, tree) and is_ready(:removed, tree)

  var elders = Family(woman("Ada", 50))
  join(edit elders, woman("Sis", 50), :sibling, "Ada")
  expect is_ready(:nieces, elders)
  expect not is_ready(:cousins, elders) and not is_ready(:removed, elders)
}

test "a grandmother's first cousin is groundwork, since her child is once removed" {
  var tree = trio_and(woman("Gran", 70), :parent, "Mom")
  join(edit tree, woman("Elder", 90), :parent, "Gran")
  join(edit tree, woman("Olga", 90), :sibling, "Elder")
  expect not is_ready(:removed, tree)
  join(edit tree, woman("Far", 70), :child, "Olga")
  expect is_ready(:removed, tree)
}

fn count(goal: Goal, tree: Family) -> Int { score(tree, [goal]).goals[0].counted.size }

const built_up_to: List<Goal> = [:cousins, :young_uncle, :halves, :nieces, :removed, :forebear]

test "there's groundwork just when a real card could then count" (seed: u32, size: u8) {
  set_time_limit(120s)
  tree = sprawl(seed, size: 4 + size % 13)
  unbegun = built_up_to.filter(goal => count(goal, tree) == 0)
  var in_reach = Set<Goal>()
  for card in dealt {
    for next in placements(tree, card) {
      for it in score(next.grown, unbegun).goals {
        if not it.counted.is_empty() { in_reach.add(it.goal) }
      }
    }
  }

  for goal in unbegun {
    expect is_ready(goal, tree, picks_left: 1, edition: :third) == in_reach.has(goal)
    if tree.free_seats() > 0 {
      expect is_ready(goal, tree, picks_left: 1) == in_reach.has(goal)
    }
  }
}
