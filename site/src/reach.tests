import ./cards { Card, Spot, attach }
import ./deck { Dealer }
import ./edition { Edition }
import ./family { Family, Id }
import ./helpers { is_reachable, join, man, sprawl, trio, woman }
import ./room { seatings }
import ./scoring { score }

fn is_open(goal: Goal, tree: Family, picks_left: Int) -> Bool {
  is_reachable(score(tree, [goal]).goals[0], tree, picks_left, :fourth)
}

// The fewest picks with which the goal is within reach.
fn picks_needed(goal: Goal, tree: Family) -> Int? {
  List.filled_by(16, picks => Int(picks)).first_where(picks => is_open(goal, tree, picks))
}

test "a goal needs a pick for each person, or for each pair who could come together" {
  goals: List<Goal> = [:grandparents, :elders, :remarried, :cousins, :aunts, :married, :forebear]
  expect goals.filter_map(goal => picks_needed(goal, trio())) == [3, 4, 3, 2, 2, 3, 1]
}

test "the last seat can add two spouses or two twins, and one of anything else, unless room can be made" {
  tree = sprawl(1, size: 15)
  for goal in Goal.all {
    for count in 0..=goal.need {
      progress = Progress { goal, counted: List.filled_by(count, id => Id(id)) }
      most = if goal is :married | :twins { 2 } else { 1 }
      expect is_reachable(progress, tree, 9, :third) == (count + most >= goal.need)
      expect is_reachable(progress, tree, 9, :fourth)
    }
  }
}

test "a card of twins can make three twins" {
  var tree = trio()
  join(edit tree, man("Bro", 9), :sibling, "Ada")
  twins = Card { role: :child, guest: man("Bo", 9), twin: woman("Bea", 9) }
  expect score(attach(tree, twins, Spot { anchor: 1 }), [:twins]).goals[0].steps() == 3
  rules = each(Edition.third, Edition.fourth)
  expect is_reachable(Progress { goal: :twins, counted: [0] }, tree, 1, rules)
  expect not is_reachable(Progress { goal: :twins, counted: [] }, tree, 1, rules)
}

test "with no pick left, or no seat to be had, just the goals that are met are within reach" (
  seed: u32,
) {
  for (tree, picks_left) in [(sprawl(seed), 9), (sprawl(seed, size: 12), 0)] {
    if picks_left > 0 and tree.free_seats() > 0 { continue }
    for it in score(tree, Goal.all.map(goal => goal)).goals {
      expect is_reachable(it, tree, picks_left, :third) == it.is_met()
      expect is_reachable(it, tree, picks_left, :fourth) == (it.is_met() or picks_left > 0)
    }
  }
}

fn expect_none_brought_back(tree: Family, dealt: [Card], edition: Edition) {
  goals = Goal.all.map(goal => goal)
  before = score(tree, goals).goals
  for next in dealt.flat_map(card => seatings(tree, card, edition)) {
    for at, after in score(next.grown, goals).goals {
      for picks_left in [0, 1, 2, 9] {
        if is_reachable(after, next.grown, picks_left, edition) {
          expect is_reachable(before[at], tree, picks_left + 1, edition)
        }
      }
    }
  }
}

test "no card brings back a goal that was out of reach" (seed: u32, size: u8) {
  set_time_limit(120s)
  var dealer = Dealer(seed, "")
  expect_none_brought_back(sprawl(seed, size: 6 + size % 10), dealer.deck(), :third)
}

test "nor does making room for a card" (seed: u32, size: u8) {
  set_time_limit(120s)
  var dealer = Dealer(seed, "")
  expect_none_brought_back(sprawl(seed, size: 15 + size % 2), dealer.deck()[..4], :fourth)
}
