// The secret goals. Each asks for some number of people of one kind.
import ./family { Family, Id }
import ./kinship { Blood }

pub table Goal | title: Str          | wording: Str                          | need: Int | reward: Int {
  cousins      | "Cousin Club"       | "Four first cousins"                  | 4         | 7
  young_uncle  | "Little Uncle"      | "An uncle younger than his niece"     | 1         | 13
  aunts        | "Aunt Hill"         | "Three aunts"                         | 3         | 8
  halves       | "Better Halves"     | "Three half siblings"                 | 3         | 5
  grandparents | "Spoiled Rotten"    | "Three grandparents"                  | 3         | 9
  children     | "The Kids' Table"   | "Five children under 13"              | 5         | 7
  married      | "Plus-Ones"         | "Eight people who have married"       | 8         | 9
  remarried    | "Second Time Lucky" | "Three people who have married twice" | 3         | 9
  elders       | "The Old Guard"     | "Four people aged 65 or over"         | 4         | 9
  nieces       | "The Fun One"       | "Three nieces or nephews"             | 3         | 10
  removed      | "Who Is That?"      | "Two cousins once removed"            | 2         | 11
  siblings     | "Full House"        | "Three full siblings"                 | 3         | 7
  twins        | "Seeing Double"     | "Four twins"                          | 4         | 5
  teenagers    | "Not Smiling"       | "Four teenagers"                      | 4         | 9
  in_laws      | "The Outlaws"       | "Five people who aren't blood kin"    | 5         | 8
  forebear     | "Living History"    | "A great-grandparent"                 | 1         | 9
}

// Whether one person is of the kind that the goal asks for. `tie` is their blood tie to you. A half
// tie counts as well as a full one, unless the goal says otherwise.
pub fn qualifies(goal: Goal, tree: Family, id: Id, tie: Blood?) -> Bool {
  person = tree.people[id]
  match goal {
    :cousins => tie is some(Blood { up: 2, down: 2, .. })
    :young_uncle => is_younger_than_a_niece(tree, id) and person.sex == :male
    :aunts => tie is some(Blood { up: 2, down: 1, .. }) and person.sex == :female
    :halves => tie is some(Blood { up: 1, down: 1, is_half: true })
    :grandparents => tie is some(Blood { up: 2, down: 0, .. })
    :children => person.age < 13
    :married => tree.partners_of(id).size >= 1
    :remarried => tree.partners_of(id).size >= 2
    :elders => person.age >= 65
    :nieces => tie is some(Blood { up: 1, down: 2, .. })
    :removed => tie is some(blood) and is_cousin_once_removed(blood)
    :siblings => tie is some(Blood { up: 1, down: 1, is_half: false })
    :twins => full_siblings(tree, id).any(other => tree.people[other].age == person.age)
    :teenagers => 13 <= person.age <= 19
    :in_laws => tie is none
    :forebear => tie is some(Blood { up: 3, down: 0, .. })
  }
}

pub fn is_cousin_once_removed(blood: Blood) -> Bool {
  min(blood.up, blood.down) >= 2 and (blood.up - blood.down).abs() == 1
}

// The niece can be anyone in the tree.
fn is_younger_than_a_niece(tree: Family, id: Id) -> Bool {
  half_or_full = tree.parents_of(id).flat_map(parent => children_of(tree, parent))
  (full_siblings(tree, id) + half_or_full)
    .flat_map(sibling => children_of(tree, sibling))
    .any(
      child => tree.people[child].sex == :female and tree.people[child].age > tree.people[id].age
    )
}

fn full_siblings(tree: Family, id: Id) -> List<Id> {
  tree.households[tree.home_of(id)].children.filter(other => other != id)
}

fn children_of(tree: Family, id: Id) -> List<Id> {
  tree.headed_by(id).flat_map(at => tree.households[at].children)
}

// A goal, and the people who count toward it.
pub data Progress { goal: Goal, counted: List<Id> }

pub fn Progress.is_met(self) -> Bool { @counted.size >= @goal.need }

// The count to show, which stops at what the goal needs.
pub fn Progress.steps(self) -> Int { min(@counted.size, @goal.need) }

pub fn Progress.points(self) -> Int {
  if @is_met() { @goal.reward } else { 0 }
}

// `ties` has each person's blood tie to you.
pub fn progress(goal: Goal, tree: Family, ties: [Blood?]) -> Progress {
  require ties.size == tree.people.size
  claim result.goal == goal

  // Exactly the people in the tree who qualify are counted.
  claim every id in result.counted {
    id < tree.people.size and qualifies(goal, tree, id, ties[id])
  }

  claim every id in 0..tree.people.size {
    if qualifies(goal, tree, id, ties[id]) { result.counted.has(id) }
  }

  // Nobody is counted twice, even if they qualify in two ways.
  claim every later in 0..result.counted.size {
    every earlier in 0..later { result.counted[earlier] != result.counted[later] }
  }

  // So the reward is paid just when that many different people qualify.
  spec qualified = range_list(0, ties.size).count(id => qualifies(goal, tree, id, ties[id]))
  claim result.points() == (if qualified >= goal.need { goal.reward } else { 0 })

  var counted = List<Id>()
  for id in 0..tree.people.size {
    invariant counted.size == range_list(0, id).count(it => qualifies(goal, tree, it, ties[it]))

    if qualifies(goal, tree, id, ties[id]) { counted.push(id) }
  }

  Progress { goal, counted }
}
