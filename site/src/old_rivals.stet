// How the rivals of earlier editions measured headway. Their faults are kept on purpose, since a
// saved game replays their picks. Each is told by how it differs from today's, in headway.stet.
import ./edition { Edition }
import ./family { Family, you }
import ./goals { Goal, Progress }
import ./headway { headway_on }
import ./kinship { Blood }
import ./reach { is_within_reach }
import ./scoring { Score }

// The third has a ceiling for each goal, as in a Stake.
pub type OldRival = first | second | third(ceilings: List<Int>)

// The rival for one pick, from the family as it stands before it. It's none for today's rival.
pub fn old_rival(edition: Edition, tree: Family, standing: Score, picks_left: Int) -> OldRival? {
  match edition {
    :first => OldRival.first
    :second => OldRival.second
    :third =>
      OldRival.third(standing.goals.map(it => third_ceiling(it, tree, standing.ties, picks_left)))
    :fourth => none
  }
}

// `tree` and `standing` are as a move would leave them.
pub fn OldRival.headway(self, tree: Family, standing: Score, picks_left: Int) -> Int {
  var total = 0
  for at, progress in standing.goals {
    total += match self {
      :first => first_headway(progress, tree, standing.ties)
      :second => second_headway(progress, tree, standing.ties, picks_left)
      :third(ceilings) => third_headway(progress, tree, standing.ties, picks_left, ceilings[at])
    }
  }

  total
}

// The first edition's rivals knew groundwork by a rule of thumb, so they counted some that no card
// could build on. They ignored the picks and seats that were left, and rounded to a hundredth.
fn first_headway(progress: Progress, tree: Family, ties: [Blood?]) -> Int {
  goal = progress.goal
  is_begun = progress.steps() > 0 or has_first_groundwork(goal, tree, ties)
  half_steps = 2 * progress.steps() + (if is_begun { 1 } else { 0 })
  100 * goal.reward * half_steps / (2 * goal.need) + 100 * progress.points()
}

fn has_first_groundwork(goal: Goal, tree: Family, ties: [Blood?]) -> Bool {
  for id, tie in ties {
    age = tree.people[id].age
    is_useful = match (goal, tie) {
      (:cousins, some(Blood { up: 2, down: 1, .. })) => true
      (:removed, some(Blood { up: 2, down: 1 | 2, .. })) => true
      (:forebear, some(Blood { up: 2, down: 0, .. })) => true
      (:nieces, some(Blood { up: 1, down: 1, .. })) => age >= 22
      (:young_uncle, some(Blood { up: 1, down: 1, .. })) => age >= 25 or age <= 10
      (:halves, none) => tree.parents_of(you).any(parent => tree.are_partners(parent, id))
      else => false
    }

    if is_useful { return true }
  }

  false
}

// The second's counted only real groundwork, but still went on with a goal that was out of reach.
fn second_headway(progress: Progress, tree: Family, ties: [Blood?], picks_left: Int) -> Int {
  headway_on(progress, tree, ties, picks_with_seats(tree, picks_left))
}

// Nobody could go home yet, so each card that would build on groundwork needed a free seat too.
pub fn picks_with_seats(tree: Family, picks_left: Int) -> Int { min(picks_left, tree.free_seats()) }

// The third's gained nothing by a goal that was out of reach, whether for want of picks or seats.
// They had nobody to keep from going home, so they never asked whether a goal could wait.
fn third_headway(
  progress: Progress,
  tree: Family,
  ties: [Blood?],
  picks_left: Int,
  ceiling: Int,
) -> Int {
  made = second_headway(progress, tree, ties, picks_left)
  if has_picks_and_seats(progress, tree, picks_left) { made } else { min(made, ceiling) }
}

// They kept the steps that were already taken, or else they would never have filled the last seat
// that two goals were waiting for.
fn third_ceiling(progress: Progress, tree: Family, ties: [Blood?], picks_left: Int) -> Int {
  is_open = has_picks_and_seats(progress, tree, picks_left + 1)
  if is_open { second_headway(progress, tree, ties, picks_left) } else { 0 }
}

// A seat adds one step, or two if a newcomer can make a spouse or a twin of someone who's pictured.
pub fn has_picks_and_seats(progress: Progress, tree: Family, picks_left: Int) -> Bool {
  for_a_seat = if progress.goal is :twins | :married { 2 } else { 1 }
  is_within_reach(progress, picks_left)
    and progress.goal.need - progress.steps() <= for_a_seat * tree.free_seats()
}
