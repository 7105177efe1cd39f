// How a rival picks. They see only their own tree, their own goals and the pack in their hand.
import ./cards { Card, Move, placements }
import ./family { Family, you }
import ./goals { Goal, Progress }
import ./kinship { Blood, blood_ties }
import ./scoring { score }

// A move, and how the family would stand after it.
pub data Candidate { move: Move, headway: Int, points: Int }

// `turns_left` includes this one.
pub fn choose(tree: Family, goals: [Goal], pack: [Card], turns_left: Int) -> Move {
  best(candidates(tree, goals, pack, turns_left)).move
}

// Progress toward the goals comes first, and points only break a tie.
fn best(options: [Candidate]) -> Candidate {
  require not options.is_empty()
  claim options.has(result)
  claim every other in options { result.headway >= other.headway }
  claim every other in options {
    result.headway > other.headway or result.points >= other.points
  }

  options.max_by(option => (option.headway, option.points)) else panic("there is an option")
}

fn candidates(tree: Family, goals: [Goal], pack: [Card], turns_left: Int) -> List<Candidate> {
  // With more turns left than seats, a rival would rather wait than seat someone for one point.
  var waiting = weigh(Move { card: 0 }, tree, goals)
  if turns_left > tree.free_seats() { waiting.points += 1 }

  // Waiting is listed first, so that it wins a tie.
  var options: List<Candidate> = [waiting]
  for index, card in pack {
    for placement in placements(tree, card) {
      options.push(weigh(Move { card: index, spot: placement.spot }, placement.grown, goals))
    }
  }

  options
}

fn weigh(move: Move, tree: Family, goals: [Goal]) -> Candidate {
  standing = score(tree, goals)
  ties = blood_ties(tree, you)
  headway = standing.goals.sum(progress => headway_on(progress, tree, ties))
  Candidate { move, headway, points: standing.total() }
}

// A step is worth its share of the goal's reward, and groundwork is worth half a step. The reward
// counts again once it's won, so that a rival finishes one goal before edging toward another.
fn headway_on(progress: Progress, tree: Family, ties: [Blood?]) -> Int {
  goal = progress.goal
  is_begun = progress.steps() > 0 or has_groundwork(goal, tree, ties)
  half_steps = 2 * progress.steps() + (if is_begun { 1 } else { 0 })
  100 * goal.reward * half_steps / (2 * goal.need) + 100 * progress.points()
}

// Whether there's someone whom the goal's people could be attached to, such as an aunt for a goal
// of cousins.
fn has_groundwork(goal: Goal, tree: Family, ties: [Blood?]) -> Bool {
  for id, tie in ties {
    age = tree.people[id].age
    is_useful = match (goal, tie) {
      (:cousins, some(Blood { up: 2, down: 1, .. })) => true
      (:removed, some(Blood { up: 2, down: 1 | 2, .. })) => true
      (:forebear, some(Blood { up: 2, down: 0, .. })) => true
      (:nieces, some(Blood { up: 1, down: 1, .. })) => age >= 22
      (:young_uncle, some(Blood { up: 1, down: 1, .. })) => age >= 25 or age <= 10
      (:halves, none) => tree.parents_of(you).any(parent => tree.are_partners(parent, id))
      else => false
    }

    if is_useful { return true }
  }

  false
}
