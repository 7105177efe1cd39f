import ./cards { Spot }
import ./deck { Dealer }
import ./family { you }
import ./helpers { Growth, clan, grow, join, man, sprawl, trio, woman }
import ./kinship { blood_ties }
import ./labels { labels }

const pack: List<Card> = [
  Card { role: :parent, guest: woman("Gran", 75) },
  Card { role: :sibling, guest: man("Unc", 50) },
  Card { role: :child, guest: man("Tot", 3) },
]

test "rivals with different goals take different cards from one pack" {
  expect choose(trio(), [:grandparents], pack, 15).card == 0
  expect choose(trio(), [:children], pack, 15) == Move { card: 2, spot: Spot { anchor: you } }
}

test "a rival lays the groundwork for a goal that no card advances yet" {
  expect choose(trio(), [:forebear], pack, 15).card == 0
}

test "a rival would rather advance a goal than score more points" {
  var tree = trio()
  join(edit tree, woman("Aunt", 40), :sibling, "Mom")

  // Tot would be a cousin, for 3 points, and Gran scores only 1.
  expect choose(tree, [:elders], pack, 15).card == 0
  expect choose(tree, [:twins], pack, 15) == Move { card: 2, spot: Spot { anchor: 3 } }
}

test "a rival saves a seat early on, and fills it at the end" {
  expect choose(trio(), [:twins], pack[..1], 15).spot is none
  expect choose(trio(), [:twins], pack[..1], 14).spot is none
  expect choose(trio(), [:twins], pack[..1], 13).spot is not none
}

expect choose(clan(), [:children], pack, 5) == Move { card: 0 }

test "a rival gets as far toward a goal that can be met as the pack allows" (
  steps: List<Growth>,
  goal: Goal,
  deal: u16,
) {
  tree = grow(steps)
  var dealer = Dealer(deal, "")
  dealt = dealer.deck()[..6]
  move = choose(tree, [goal], dealt, 10)
  chosen = if move.spot is some(spot) { cards.attach(tree, dealt[move.card], spot) } else { tree }
  for card in dealt {
    for other in placements(tree, card) {
      progress = score(other.grown, [goal]).goals[0]
      if is_within_reach(progress, other.grown, 9) {
        expect score(chosen, [goal]).goals[0].steps() >= progress.steps()
      }
    }
  }
}

fn sister(age: family.Age) -> Card { Card { role: :sibling, guest: woman("Sis", age) } }
fn mother(age: family.Age) -> Card { Card { role: :parent, guest: woman("Gran", age) } }

test "a sister of 10 is no groundwork for a little uncle, so a rival takes the teenager" {
  expect choose(trio(), [:young_uncle, :teenagers, :married], [sister(10), sister(17)], 15)
    == Move { card: 1, spot: Spot { anchor: you } }
}

test "a rival passes over a teenager only for a grandmother who could still be given a parent" {
  goals: List<Goal> = [:forebear, :teenagers, :married]
  expect choose(trio(), goals, [mother(97), sister(17)], 15).card == 1
  expect choose(trio(), goals, [mother(75), sister(17)], 15).card == 0
  expect choose(trio(), goals, [mother(75), sister(17)], 2).card == 0
  expect choose(trio(), goals, [mother(75), sister(17)], 1, edition: :second).card == 1

  // On the last pick, neither could lead anywhere, and an aunt scores more.
  expect choose(trio(), goals, [mother(75), sister(17), sister(45)], 1).card == 2
}

test "a rival finishes one goal before edging toward a richer one" {
  var tree = trio()
  join(edit tree, woman("Sis", 20), :sibling, "Ada")
  join(edit tree, man("Bro", 21), :sibling, "Ada")

  // A third sibling is worth a third of 7, and a first grandmother half of 9.
  expect choose(tree, [:grandparents, :siblings, :twins], [mother(75), sister(17)], 9).card == 1
}

// How far along a family is, in points, as README.md puts it.
fn model_headway(tree: Family, goals: [Goal], picks_left: Int) -> F64 {
  var total = 0.0
  for it in score(tree, goals).goals {
    step = F64(it.goal.reward) / F64(it.goal.need)
    count = it.counted.size
    total += step * F64(min(count, it.goal.need))
    if count > 0 or has_groundwork(it.goal, tree, blood_ties(tree, you), picks_left) {
      total += step / 2.0
    }

    if count >= it.goal.need { total += F64(it.goal.reward) }
  }

  total
}

// What a move from `before` to `after` gains. Only a goal that's still within reach can gain, and
// one that was already out of reach has nothing to lose.
fn model_gain(before: Family, after: Family, goals: [Goal], picks_left: Int) -> F64 {
  goals.sum(goal => {
    gain = model_headway(after, [goal], picks_left) - model_headway(before, [goal], picks_left)
    was_open = is_within_reach(score(before, [goal]).goals[0], before, picks_left + 1)
    is_open = is_within_reach(score(after, [goal]).goals[0], after, picks_left)
    if is_open or (was_open and gain < 0.0) { gain } else { 0.0 }
  })
}

test "with three goals, a rival gets furthest, and goes by points only in a tie" (
  seed: u32,
  size: u8,
  turn: u8,
) {
  tree = sprawl(seed, size: 3 + size % 14)
  picks_left = Int(turn) % 15
  var dealer = Dealer(seed, "")
  goals = dealer.shuffled(Goal.all.map(goal => goal))[..3]
  dealt = dealer.deck()[..6]
  move = choose(tree, goals, dealt, picks_left + 1)
  chosen = if move.spot is some(spot) { cards.attach(tree, dealt[move.card], spot) } else { tree }

  // An empty seat is worth a point, while there's a later pick for each one.
  saving = if picks_left >= tree.free_seats() { 1 } else { 0 }
  points = score(chosen, goals).total() + (if move.spot is none { saving } else { 0 })
  for other in dealt.flat_map(card => placements(tree, card)).map(it => it.grown) + [tree] {
    lead = model_gain(tree, chosen, goals, picks_left) - model_gain(tree, other, goals, picks_left)
    expect lead > -0.001
    expect lead > 0.001 or points >= score(other, goals).total()
  }
}

fn steps_taken(tree: Family, goals: [Goal]) -> Int {
  score(tree, goals).goals.sum(it => it.steps())
}

test "on the last pick, a rival of the second edition takes a real step if there is one" (
  seed: u32,
  size: u8,
) {
  tree = sprawl(seed, size: 3 + size % 14)
  var dealer = Dealer(seed, "")
  goals = dealer.shuffled(Goal.all.map(goal => goal))[..3]
  dealt = dealer.deck()[..2]
  move = choose(tree, goals, dealt, 1, edition: :second)
  chosen = if move.spot is some(spot) { cards.attach(tree, dealt[move.card], spot) } else { tree }
  before = steps_taken(tree, goals)
  expect (steps_taken(chosen, goals) > before)
    == dealt.any(card => placements(tree, card).any(it => steps_taken(it.grown, goals) > before))
}

// Ada has two first cousins, a grown-up sister and a stepfather. In-laws take up the other seats.
fn crowded(free_seats: Int) -> Family {
  var tree = trio()
  join(edit tree, woman("Aunt", 45), :sibling, "Mom")
  join(edit tree, man("Coz", 10), :child, "Aunt")
  join(edit tree, man("Kit", 12), :child, "Aunt")
  join(edit tree, woman("Sis", 28), :sibling, "Ada")
  join(edit tree, man("Step", 45), :second_spouse, "Mom")
  join(edit tree, man("P8", 70), :second_spouse, "Dad")
  for id in 9..16 - free_seats {
    join(edit tree, man("P{id}", 70), :second_spouse, "P{id - 1}")
  }

  tree
}

// What a rival with five picks left makes of somebody's son, or none if they discard him.
fn use_of_son(age: family.Age, tree: Family, goals: [Goal]) -> Text? {
  son = Card { role: :child, guest: man("Bo", age) }
  spot = try choose(tree, goals, [son], 5).spot
  labels(attach(tree, son, spot) catch _ { panic("a rival's move is legal") }).last()
}

test "a rival doesn't spend a seat that one goal needs on a goal that can't be met" {
  expect use_of_son(3, crowded(2), [:cousins, :nieces]) == "first cousin"
  expect use_of_son(3, crowded(3), [:cousins, :nieces]) == "nephew"
}

test "a rival doesn't keep the last seat for the first of three nieces" {
  expect use_of_son(13, crowded(1), [:nieces]) == "half brother"
}

test "a rival meets a goal with the last seat, though a richer one was waiting for it" {
  var tree = crowded(4)
  for name in ["Nia", "Ona"] { join(edit tree, woman(name, 5), :child, "Sis") }
  join(edit tree, man("Lee", 14), :child, "Aunt")
  expect use_of_son(13, tree, [:cousins, :nieces]) == "first cousin"
}

// One newcomer can make a couple or a pair of twins, and for any other goal they add one at most.
fn lacks_seats(progress: Progress, tree: Family) -> Bool {
  most = if progress.goal is :married | :twins { 2 } else { 1 }
  progress.goal.need - progress.counted.size > most * tree.free_seats()
}

test "a goal that there are too few seats for makes no difference to a rival" (
  seed: u32,
  size: u8,
  turn: u8,
) {
  tree = sprawl(seed, size: 12 + size % 4)
  var dealer = Dealer(seed, "")
  dealt = dealer.deck()[..4]
  turns_left = 1 + Int(turn) % 6
  standing = score(tree, dealer.shuffled(Goal.all.map(goal => goal))[..5]).goals
  open = standing.filter(it => not lacks_seats(it, tree))
  expect choose(tree, standing.map(it => it.goal), dealt, turns_left)
    == choose(tree, open.map(it => it.goal), dealt, turns_left)
}

test "a rival's last pick meets a goal if it can, and otherwise scores the most" (
  seed: u32,
  size: u8,
) {
  tree = sprawl(seed, size: 3 + size % 13)
  var dealer = Dealer(seed, "")
  goals = dealer.shuffled(Goal.all.map(goal => goal))[..3]
  dealt = dealer.deck()[..2]
  move = choose(tree, goals, dealt, 1)
  chosen = if move.spot is some(spot) { attach(tree, dealt[move.card], spot) } else { tree }
  (before, after) = (score(tree, goals), score(chosen, goals))
  if after.goal_points() > before.goal_points() { return }
  for other in dealt.flat_map(card => placements(tree, card)).map(it => score(it.grown, goals)) {
    expect other.goal_points() == before.goal_points() and other.total() <= after.total()
  }
}
