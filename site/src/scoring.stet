// What a family is worth: points for each relative, and a reward for each goal that's met.
import ./family { Family, you }
import ./goals { Goal, Progress, progress }
import ./kinship { Blood, blood_ties }

pub table Kin  | title: Str             | points: Int {
  half_sibling | "Half sibling"         | 4
  cousin       | "Cousin"               | 3
  aunt         | "Aunt or uncle"        | 2
  niece        | "Niece or nephew"      | 2
  other        | "Anyone else"          | 1
  founder      | "You and your parents" | 0
}

// Cousins of every degree score alike, and so do half aunts, great-aunts and plain ones.
pub fn kin_of(tie: Blood?) -> Kin {
  blood = tie else return :other
  match (blood.up, blood.down) {
    (0, 0) | (1, 0) => :founder
    (0, _) | (_, 0) => :other
    (1, 1) => if blood.is_half { :half_sibling } else { :other }
    (_, 1) => :aunt
    (1, _) => :niece
    else => :cousin
  }
}

// `kin` has an entry for each person, by id.
pub data Score { kin: List<Kin>, goals: List<Progress> }

pub fn score(tree: Family, goals: [Goal]) -> Score {
  ties = blood_ties(tree, you)
  Score { kin: ties.map(kin_of), goals: goals.map(goal => progress(goal, tree, ties)) }
}

pub fn Score.kin_points(self) -> Int { @kin.sum(kin => kin.points) }
pub fn Score.goal_points(self) -> Int { @goals.sum(it => it.points()) }
pub fn Score.total(self) -> Int { @kin_points() + @goal_points() }
