// What a family is worth: points for each relative, and a reward for each goal that's met.
import ./family { Family, Id, you }
import ./goals { Goal, Progress, is_achieved, progress, reward_won, steps_taken }
import ./kinship { Blood, are_half_siblings, blood_ties, is_kin, is_tie, nearest_kin }

pub table Kin  | title: Str             | points: Int {
  half_sibling | "Half sibling"         | 4
  cousin       | "Cousin"               | 3
  aunt         | "Aunt or uncle"        | 2
  niece        | "Niece or nephew"      | 2
  other        | "Anyone else"          | 1
  founder      | "You and your parents" | 0
}

// Cousins of every degree score alike, and so do half aunts, great-aunts and plain ones.
pub fn kin_of(tie: Blood?) -> Kin {
  blood = tie else return :other
  match (blood.up, blood.down) {
    (0, 0) | (1, 0) => :founder
    (0, _) | (_, 0) => :other
    (1, 1) => if blood.is_half { :half_sibling } else { :other }
    (_, 1) => :aunt
    (1, _) => :niece
    else => :cousin
  }
}

// What someone scores, as the rules put it.
spec fn points_for(tree: Family, id: Id) -> Int {
  if id == you or tree.is_parent(id, you) { return 0 }
  if are_half_siblings(tree, you, id) { return 4 }
  if any it: Blood {
    is_kin(tree, id, it.up, it.down, it.is_half) and it.up >= 2 and it.down >= 2
  } {
    return 3
  }

  if any it: Blood {
    is_kin(tree, id, it.up, it.down, it.is_half)
      and it.up >= 1
      and it.down >= 1
      and it.up + it.down > 2
  } {
    return 2
  }

  1
}

pub spec fn worth(tree: Family, goals: [Goal]) -> Int {
  range_list(0, tree.people.size).sum(id => points_for(tree, id))
    + goals.sum(goal => reward_won(goal, tree))
}

// `ties` and `kin` have an entry for each person, by id.
pub data Score { ties: List<Blood?>, kin: List<Kin>, goals: List<Progress> }

pub fn score(tree: Family, goals: [Goal]) -> Score {
  claim result.ties.size == tree.people.size and result.kin.size == tree.people.size
  claim every id, tie in result.ties { is_tie(tree, id, tie) }
  claim every id, kin in result.kin { kin.points == points_for(tree, id) }
  claim result.goals.size == goals.size
  claim every at, it in result.goals {
    it.goal == goals[at] and it.is_true_of(tree) and it.points() == reward_won(it.goal, tree)
  }

  claim every it in result.goals { it.steps() == steps_taken(it.goal, tree) }
  claim every it in result.goals { it.is_met() == is_achieved(it.goal, tree) }
  claim result.total() == worth(tree, goals)

  ties = blood_ties(tree, you)
  prove every id, tie in ties { kin_of(tie).points == points_for(tree, id) } by {
    nearest_kin(tree, id, tie)
  }

  Score { kin: ties.map(kin_of), goals: goals.map(goal => progress(goal, tree, ties)), ties }
}

pub fn Score.kin_points(self) -> Int { @kin.sum(kin => kin.points) }
pub fn Score.goal_points(self) -> Int { @goals.sum(it => it.points()) }
pub fn Score.total(self) -> Int { @kin_points() + @goal_points() }
