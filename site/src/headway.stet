// How far today's rival thinks a family has come toward their goals. `picks_left` is how many picks
// come after the one that's being made, and `ties` has each person's blood tie to the rival.
//
// A change here would rewrite saved games, so read edition.stet first.
import ./family { Family }
import ./goals { Goal, Progress }
import ./groundwork { has_groundwork }
import ./kinship { Blood }
import ./reach { is_within_reach }
import ./scoring { Score }

// How a goal stands before the pick. `ceiling` is the most headway that it can have, if a move
// leaves it out of reach. `can_wait` says whether it would still be within reach after a discard.
pub type Stake { ceiling: Int, can_wait: Bool }

// A move that leaves a goal out of reach gains nothing by it, but keeps the steps already taken.
pub fn stake_in(progress: Progress, tree: Family, ties: [Blood?], picks_left: Int) -> Stake {
  is_open = is_within_reach(progress, picks_left + 1)
  Stake {
    ceiling: if is_open { headway_on(progress, tree, ties, picks_left) } else { 0 },
    can_wait: is_within_reach(progress, picks_left),
  }
}

// `tree` and `standing` are as a move would leave them, and `stakes` has an entry for each goal.
pub fn total_headway(tree: Family, standing: Score, picks_left: Int, stakes: [Stake]) -> Int {
  var total = 0
  for at, progress in standing.goals {
    made = headway_on(progress, tree, standing.ties, picks_left)
    total += if is_within_reach(progress, picks_left) {
      made
    } else if stakes[at].can_wait {
      min(made, stakes[at].ceiling)
    } else {
      // A discard would put it out of reach too, so it's no reason to keep anyone from going home.
      stakes[at].ceiling
    }
  }

  total
}

// Headway is counted in fractions of a point, which are so small that no half step is rounded.
const parts_of_a_point = 240

claim every goal: Goal { parts_of_a_point % (2 * goal.need) == 0 }

// A step is worth its share of the goal's reward, and beginning a goal, by groundwork or by a first
// step, is worth half a step more. The reward counts again once it's won, so that a rival leans
// toward finishing one goal before edging toward another.
pub fn headway_on(progress: Progress, tree: Family, ties: [Blood?], picks_left: Int) -> Int {
  goal = progress.goal
  is_begun = progress.steps() > 0 or has_groundwork(goal, tree, ties, picks_left)
  half_steps = 2 * progress.steps() + (if is_begun { 1 } else { 0 })
  parts_of_a_point / (2 * goal.need) * goal.reward * half_steps
    + parts_of_a_point * progress.points()
}
