// How a rival picks. They see only their own tree, their own goals and the pack in their hand.
import ./cards { Card, Move, placements }
import ./edition { Edition, first_headway, latest }
import ./family { Family, you }
import ./goals { Goal, Progress }
import ./groundwork { has_groundwork }
import ./kinship { blood_ties }
import ./scoring { score }

// A move, and how the family would stand after it.
pub data Candidate { move: Move, headway: Int, points: Int }

// What a family is rated by. `picks_left` is how many come after this one.
data Aims { goals: [Goal], picks_left: Int, edition: Edition }

// `turns_left` includes this one.
pub fn choose(
  tree: Family,
  goals: [Goal],
  pack: [Card],
  turns_left: Int,
  edition: Edition = latest,
) -> Move {
  best(candidates(tree, pack, Aims { goals, picks_left: turns_left - 1, edition })).move
}

// Progress toward the goals comes first, and points only break a tie.
fn best(options: [Candidate]) -> Candidate {
  require not options.is_empty()
  claim options.has(result)
  claim every other in options { result.headway >= other.headway }
  claim every other in options {
    result.headway > other.headway or result.points >= other.points
  }

  options.max_by(option => (option.headway, option.points)) else panic("there is an option")
}

fn candidates(tree: Family, pack: [Card], aims: Aims) -> List<Candidate> {
  // With a later pick for every seat, a rival would rather wait than seat someone for one point.
  var waiting = weigh(Move { card: 0 }, tree, aims)
  if aims.picks_left >= tree.free_seats() { waiting.points += 1 }

  // Waiting is listed first, so that it wins a tie.
  var options: List<Candidate> = [waiting]
  for index, card in pack {
    for placement in placements(tree, card) {
      options.push(weigh(Move { card: index, spot: placement.spot }, placement.grown, aims))
    }
  }

  options
}

fn weigh(move: Move, tree: Family, aims: Aims) -> Candidate {
  standing = score(tree, aims.goals)
  ties = blood_ties(tree, you)
  headway = standing.goals.sum(progress => {
    if aims.edition == :first { return first_headway(progress, tree, ties) }
    is_begun = progress.steps() > 0 or has_groundwork(progress.goal, tree, ties, aims.picks_left)
    headway_on(progress, is_begun)
  })

  Candidate { move, headway, points: standing.total() }
}

// Headway is counted in fractions of a point, which are so small that no half step is rounded.
const parts_of_a_point = 240

claim every goal: Goal { parts_of_a_point % (2 * goal.need) == 0 }

// A step is worth its share of the goal's reward, and beginning a goal, by groundwork or by a first
// step, is worth half a step more. The reward counts again once it's won, so that a rival finishes
// one goal before edging toward another.
fn headway_on(progress: Progress, is_begun: Bool) -> Int {
  goal = progress.goal
  half_steps = 2 * progress.steps() + (if is_begun { 1 } else { 0 })
  parts_of_a_point / (2 * goal.need) * goal.reward * half_steps
    + parts_of_a_point * progress.points()
}
