// Whether there are still enough picks to meet a goal. Seats are no limit, since room can be made.
import ./goals { Goal, Progress }

// It assumes the best of cards, so a goal that's out of reach can never be met. One that has been
// met stays within reach.
pub fn is_within_reach(progress: Progress, picks_left: Int) -> Bool {
  progress.goal.need - progress.steps() <= most_steps(progress.goal) * picks_left
}

// The most steps toward a goal that one pick can add. A card of twins brings two people, and a
// newcomer can also make a spouse or a twin of someone who's pictured.
table most_steps(goal: Goal) -> Int {
  :twins                                 => 3
  :remarried or :elders or :grandparents => 1
  else                                   => 2
}
