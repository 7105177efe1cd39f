// Whether there are still enough picks to meet a goal, and enough seats if nobody can go home.
import ./edition { Edition }
import ./family { Family }
import ./goals { Goal, Progress }

// It assumes the best of cards, so a goal that's out of reach can never be met. One that has been
// met stays within reach.
pub fn is_within_reach(
  progress: Progress,
  tree: Family,
  picks_left: Int,
  edition: Edition,
) -> Bool {
  (for_a_seat, for_a_pick) = most_steps(progress.goal)
  missing = progress.goal.need - progress.steps()
  missing <= for_a_pick * picks_left
    and (edition.can_make_room() or missing <= for_a_seat * tree.free_seats())
}

// The most steps toward a goal that one seat can add, and that one pick can. A card of twins takes
// two seats and one pick. A newcomer can also make a spouse or a twin of someone who's pictured.
table most_steps(goal: Goal) -> (Int, Int) {
  :twins                                 => (2, 3)
  :married                               => (2, 2)
  :remarried or :elders or :grandparents => (1, 1)
  else                                   => (1, 2)
}
