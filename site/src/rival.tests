import ./cards { Spot, placements }
import ./deck { Dealer }
import ./family { you }
import ./goals { Progress }
import ./groundwork { has_groundwork }
import ./helpers {
  Growth, clan, full_house, full_house_goals, grow, is_reachable, join, man, ned, rex, sent_home,
  sprawl, trio, usable_picks, woman,
}
import ./kinship { blood_ties }
import ./labels { labels }

const pack: List<Card> = [
  Card { role: :parent, guest: woman("Gran", 75) },
  Card { role: :sibling, guest: man("Unc", 50) },
  Card { role: :child, guest: man("Tot", 3) },
]

fn played(tree: Family, dealt: [Card], move: Move) -> Family {
  spot = move.spot else return tree
  attach(make_room(tree, move.leaving).rest, dealt[move.card], spot)
}

test "rivals with different goals take different cards from one pack" {
  expect choose(trio(), [:grandparents], pack, 15).card == 0
  expect choose(trio(), [:children], pack, 15) == Move { card: 2, spot: Spot { anchor: you } }
}

test "a rival lays the groundwork for a goal that no card advances yet" {
  expect choose(trio(), [:forebear], pack, 15).card == 0
}

test "a rival would rather advance a goal than score more points" {
  var tree = trio()
  join(edit tree, woman("Aunt", 40), :sibling, "Mom")

  // Tot would be a cousin, for 3 points, and Gran scores only 1.
  expect choose(tree, [:elders], pack, 15).card == 0
  expect choose(tree, [:twins], pack, 15) == Move { card: 2, spot: Spot { anchor: 3 } }
}

test "a rival saves a seat early on, and fills it at the end" {
  expect choose(trio(), [:twins], pack[..1], 15).spot is none
  expect choose(trio(), [:twins], pack[..1], 14).spot is none
  expect choose(trio(), [:twins], pack[..1], 13).spot is not none
}

expect choose(clan(), [:children], pack, 5, edition: :third) == Move { card: 0 }

test "a rival gets as far toward a goal that can be met as the pack allows" (
  steps: List<Growth>,
  goal: Goal,
  deal: u16,
) {
  tree = grow(steps)
  var dealer = Dealer(deal, "")
  dealt = dealer.deck()[..6]
  move = choose(tree, [goal], dealt, 10)
  chosen = played(tree, dealt, move)
  for card in dealt {
    for other in placements(tree, card) {
      progress = score(other.grown, [goal]).goals[0]
      if is_reachable(progress, other.grown, 9, latest) {
        expect score(chosen, [goal]).goals[0].steps() >= progress.steps()
      }
    }
  }
}

fn sister(age: family.Age) -> Card { Card { role: :sibling, guest: woman("Sis", age) } }
fn mother(age: family.Age) -> Card { Card { role: :parent, guest: woman("Gran", age) } }

test "a sister of 10 is no groundwork for a little uncle, so a rival takes the teenager" {
  expect choose(trio(), [:young_uncle, :teenagers, :married], [sister(10), sister(17)], 15)
    == Move { card: 1, spot: Spot { anchor: you } }
}

test "a rival passes over a teenager only for a grandmother who could still be given a parent" {
  goals: List<Goal> = [:forebear, :teenagers, :married]
  expect choose(trio(), goals, [mother(97), sister(17)], 15).card == 1
  expect choose(trio(), goals, [mother(75), sister(17)], 15).card == 0
  expect choose(trio(), goals, [mother(75), sister(17)], 2).card == 0
  expect choose(trio(), goals, [mother(75), sister(17)], 1, edition: :second).card == 1

  // On the last pick, neither could lead anywhere, and an aunt scores more.
  expect choose(trio(), goals, [mother(75), sister(17), sister(45)], 1).card == 2
}

test "a rival finishes one goal before edging toward a richer one" {
  var tree = trio()
  join(edit tree, woman("Sis", 20), :sibling, "Ada")
  join(edit tree, man("Bro", 21), :sibling, "Ada")

  // A third sibling is worth a third of 7, and a first grandmother half of 9.
  expect choose(tree, [:grandparents, :siblings, :twins], [mother(75), sister(17)], 9).card == 1
}

// How far along a family is, in points, as README.md puts it.
fn model_headway(tree: Family, goals: [Goal], picks_left: Int, edition: Edition) -> F64 {
  picks = usable_picks(tree, picks_left, edition)
  var total = 0.0
  for it in score(tree, goals).goals {
    step = F64(it.goal.reward) / F64(it.goal.need)
    count = it.counted.size
    total += step * F64(min(count, it.goal.need))
    if count > 0 or has_groundwork(it.goal, tree, blood_ties(tree, you), picks) {
      total += step / 2.0
    }

    if count >= it.goal.need { total += F64(it.goal.reward) }
  }

  total
}

// What a move from `before` to `after` gains. Only a goal that's still within reach can gain, and
// one that was already out of reach has nothing to lose. Where people can go home, nor has one that
// a discard would put out of reach.
fn model_gain(
  before: Family,
  after: Family,
  goals: [Goal],
  picks_left: Int,
  edition: Edition,
) -> F64 {
  goals.sum(goal => {
    gain = model_headway(after, [goal], picks_left, edition)
      - model_headway(before, [goal], picks_left, edition)
    picks = if edition == :fourth { picks_left } else { picks_left + 1 }
    was_open = is_reachable(score(before, [goal]).goals[0], before, picks, edition)
    is_open = is_reachable(score(after, [goal]).goals[0], after, picks_left, edition)
    if is_open or (was_open and gain < 0.0) { gain } else { 0.0 }
  })
}

fn expect_furthest(tree: Family, seed: u32, picks_left: Int, edition: Edition, pack_size: Int = 6) {
  var dealer = Dealer(seed, "")
  goals = dealer.shuffled(Goal.all.map(goal => goal))[..3]
  dealt = dealer.deck()[..pack_size]
  move = choose(tree, goals, dealt, picks_left + 1, edition: edition)
  chosen = played(tree, dealt, move)
  gain = model_gain(tree, chosen, goals, picks_left, edition)

  // An empty seat is worth a point, while there's a later pick for each one.
  saving = if picks_left >= tree.free_seats() and tree.people.size < 16 { 1 } else { 0 }
  points = score(chosen, goals).total() + (if move.spot is none { saving } else { 0 })
  for other in dealt.flat_map(card => seatings(tree, card, edition)).map(it => it.grown) + [tree] {
    lead = gain - model_gain(tree, other, goals, picks_left, edition)
    expect lead > -0.001
    expect lead > 0.001 or points >= score(other, goals).total()
  }

  // They discard whenever that's as good.
  expect move.spot is none or gain > 0.001 or points > score(tree, goals).total() + saving
}

test "with three goals, a rival gets furthest, and goes by points only in a tie" (
  seed: u32,
  size: u8,
  turn: u8,
) {
  for rules in [Edition.third, Edition.fourth] {
    expect_furthest(sprawl(seed, size: 3 + size % 14), seed, Int(turn) % 15, rules)
  }
}

test "and so does a rival who has to make room" (seed: u32, turn: u8) {
  set_time_limit(120s)
  expect_furthest(sprawl(seed), seed, Int(turn) % 5, :fourth, pack_size: 3)
}

fn steps_taken(tree: Family, goals: [Goal]) -> Int {
  score(tree, goals).goals.sum(it => it.steps())
}

test "on the last pick, a rival of the second edition takes a real step if there is one" (
  seed: u32,
  size: u8,
) {
  tree = sprawl(seed, size: 3 + size % 14)
  var dealer = Dealer(seed, "")
  goals = dealer.shuffled(Goal.all.map(goal => goal))[..3]
  dealt = dealer.deck()[..2]
  move = choose(tree, goals, dealt, 1, edition: :second)
  chosen = played(tree, dealt, move)
  before = steps_taken(tree, goals)
  expect (steps_taken(chosen, goals) > before)
    == dealt.any(card => placements(tree, card).any(it => steps_taken(it.grown, goals) > before))
}

// Ada has two first cousins, a grown-up sister and a stepfather. In-laws take up the other seats.
fn crowded(free_seats: Int) -> Family {
  var tree = trio()
  join(edit tree, woman("Aunt", 45), :sibling, "Mom")
  join(edit tree, man("Coz", 10), :child, "Aunt")
  join(edit tree, man("Kit", 12), :child, "Aunt")
  join(edit tree, woman("Sis", 28), :sibling, "Ada")
  join(edit tree, man("Step", 45), :second_spouse, "Mom")
  join(edit tree, man("P8", 70), :second_spouse, "Dad")
  for id in 9..16 - free_seats {
    join(edit tree, man("P{id}", 70), :second_spouse, "P{id - 1}")
  }

  tree
}

// What a rival who has five picks left, and can't make room, makes of somebody's son. It's none if
// they discard him.
fn use_of_son(age: family.Age, tree: Family, goals: [Goal]) -> Text? {
  son = Card { role: :child, guest: man("Bo", age) }
  spot = try choose(tree, goals, [son], 5, edition: :third).spot
  labels(attach(tree, son, spot) catch _ { panic("a rival's move is legal") }).last()
}

test "a rival doesn't spend a seat that one goal needs on a goal that can't be met" {
  expect use_of_son(3, crowded(2), [:cousins, :nieces]) == "first cousin"
  expect use_of_son(3, crowded(3), [:cousins, :nieces]) == "nephew"
}

test "a rival doesn't keep the last seat for the first of three nieces" {
  expect use_of_son(13, crowded(1), [:nieces]) == "half brother"
}

test "a rival meets a goal with the last seat, though a richer one was waiting for it" {
  var tree = crowded(4)
  for name in ["Nia", "Ona"] { join(edit tree, woman(name, 5), :child, "Sis") }
  join(edit tree, man("Lee", 14), :child, "Aunt")
  expect use_of_son(13, tree, [:cousins, :nieces]) == "first cousin"
}

// One newcomer can make a couple or a pair of twins, and for any other goal they add one at most.
fn lacks_seats(progress: Progress, tree: Family) -> Bool {
  most = if progress.goal is :married | :twins { 2 } else { 1 }
  progress.goal.need - progress.counted.size > most * tree.free_seats()
}

test "a goal that there are too few seats for makes no difference to a rival who can't make room" (
  seed: u32,
  size: u8,
  turn: u8,
) {
  tree = sprawl(seed, size: 12 + size % 4)
  var dealer = Dealer(seed, "")
  dealt = dealer.deck()[..4]
  turns_left = 1 + Int(turn) % 6
  standing = score(tree, dealer.shuffled(Goal.all.map(goal => goal))[..5]).goals
  open = standing.filter(it => not lacks_seats(it, tree))
  expect choose(tree, standing.map(it => it.goal), dealt, turns_left, edition: :third)
    == choose(tree, open.map(it => it.goal), dealt, turns_left, edition: :third)
}

test "a rival's last pick meets a goal if it can, and otherwise scores the most" (
  seed: u32,
  size: u8,
) {
  var dealer = Dealer(seed, "")
  goals = dealer.shuffled(Goal.all.map(goal => goal))[..3]
  dealt = dealer.deck()[..2]
  roomy = sprawl(seed, size: 3 + size % 13)
  for (tree, rules) in [
    (roomy, Edition.third),
    (roomy, Edition.fourth),
    (sprawl(seed), Edition.fourth),
  ] {
    before = score(tree, goals)
    after = score(played(tree, dealt, choose(tree, goals, dealt, 1, edition: rules)), goals)
    if meets_a_goal(before, after) { continue }
    for other in dealt
        .flat_map(card => seatings(tree, card, rules))
        .map(it => score(it.grown, goals)) {
      expect not meets_a_goal(before, other) and other.total() <= after.total()
    }
  }
}

fn meets_a_goal(before: scoring.Score, after: scoring.Score) -> Bool {
  any at, it in after.goals { it.is_met() and not before.goals[at].is_met() }
}

// Whom a rival sends home, and their total afterward.
fn verdict(tree: Family, goals: [Goal], dealt: [Card], turns_left: Int) -> Text {
  move = choose(tree, goals, dealt, turns_left, edition: :fourth)
  gone = make_room(tree, move.leaving).gone.map(it => it.name).join(" ")
  "{if move.spot is none { "discard" } else { gone }} {score(played(tree, dealt, move), goals).total()}"
}

test "a rival makes room to meet a goal, and discards when that's as good" {
  expect verdict(full_house(), full_house_goals, [ned, mother(97)], 1) == "Gran 43"
  expect verdict(full_house(), full_house_goals, [rex, mother(97)], 1) == "discard 34"
}

test "a rival makes room for one point, since a discard would keep no seat" {
  expect verdict(full_house(), [], [sister(45)], each(1, 5)) == "Gran 26"
}

test "a rival in a full portrait gives up points to begin a goal, while there are picks for it" {
  expect choose(full_house(), [:elders], [mother(97), ned], 4, edition: :fourth).card == 0
  expect choose(full_house(), [:elders], [mother(97), ned], 2, edition: :fourth).card == 1
}

test "a rival doesn't keep someone for a goal that their last pick can't meet" {
  var tree = sent_home(full_house(), ["Gran"])
  join(edit tree, woman("Aunt", 50), :sibling, "Dad")

  // Four of five in-laws are here, and anyone else's going costs more than one point.
  expect verdict(tree, [:in_laws], [ned], 1) == "Carl 29"
  expect verdict(tree, [:in_laws], [ned], 2) == "Gus 28"
}
