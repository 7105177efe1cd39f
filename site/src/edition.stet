// A saved game is replayed from its deal, so it needs the rules and the rivals that it began with.
// A change to either makes a new edition, and the old way is kept for those games alone.
import json { Json }
import ./family { Family, you }
import ./goals { Goal, Progress }
import ./kinship { Blood }

pub type Edition = first | second | third | fourth
pub Edition is Json

pub const latest: Edition = :fourth

pub fn Edition.can_make_room(self) -> Bool { self == :fourth }

// The first edition's rivals counted some groundwork that no card could build on. Don't mend that.
pub fn first_headway(progress: Progress, tree: Family, ties: [Blood?]) -> Int {
  goal = progress.goal
  is_begun = progress.steps() > 0 or has_first_groundwork(goal, tree, ties)
  half_steps = 2 * progress.steps() + (if is_begun { 1 } else { 0 })
  100 * goal.reward * half_steps / (2 * goal.need) + 100 * progress.points()
}

fn has_first_groundwork(goal: Goal, tree: Family, ties: [Blood?]) -> Bool {
  for id, tie in ties {
    age = tree.people[id].age
    is_useful = match (goal, tie) {
      (:cousins, some(Blood { up: 2, down: 1, .. })) => true
      (:removed, some(Blood { up: 2, down: 1 | 2, .. })) => true
      (:forebear, some(Blood { up: 2, down: 0, .. })) => true
      (:nieces, some(Blood { up: 1, down: 1, .. })) => age >= 22
      (:young_uncle, some(Blood { up: 1, down: 1, .. })) => age >= 25 or age <= 10
      (:halves, none) => tree.parents_of(you).any(parent => tree.are_partners(parent, id))
      else => false
    }

    if is_useful { return true }
  }

  false
}
