// Groundwork: a relative who doesn't count toward a goal, but through whom someone could, such as
// an aunt for a goal of cousins. It's only groundwork if the deck has a card that would fit there,
// and a pick is left for that card.
import ./ages { any_age }
import ./family { Family, generation_gap, you }
import ./goals { Goal, is_cousin_once_removed }
import ./kinship { Blood }
import ./openings {
  could_be_little_uncle, could_grow, could_have_child, could_have_little_uncle, could_have_parent,
}

// `ties` has each person's blood tie to you, and `picks_left` is how many are still to come.
pub fn has_groundwork(goal: Goal, tree: Family, ties: [Blood?], picks_left: Int) -> Bool {
  if picks_left < 1 { return false }

  for id, tie in ties {
    is_useful = match (goal, tie) {
      (:cousins, some(Blood { up: 2, down: 1, .. })) => could_have_child(tree, id, any_age)
      (:nieces, some(Blood { up: 1, down: 1, .. })) => could_have_child(tree, id, any_age)
      (:removed, some(blood)) if is_cousin_once_removed(Blood { ..blood, down: blood.down + 1 }) =>
        could_have_child(tree, id, any_age)

      // This takes two cards: a cousin who is old enough to be a parent, and then their child.
      (:removed, some(Blood { up: 2, down: 1, .. })) =>
        picks_left >= 2 and could_have_child(tree, id, any_age.from(generation_gap + 1))
      (:forebear, some(Blood { up: 2, down: 0, .. })) =>
        tree.parents_of(id).is_empty() and could_have_parent(tree, id, any_age)
      (:halves, some(Blood { up: 1, down: 0, .. })) =>
        tree.headed_by(id).any(at => at != tree.home_of(you) and could_grow(tree, at, any_age))
      (:young_uncle, _) => could_be_little_uncle(tree, id) or could_have_little_uncle(tree, id)
      else => false
    }

    if is_useful { return true }
  }

  false
}
