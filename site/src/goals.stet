// The secret goals. Each asks for some number of people of one kind.
import ./ages { Ages }
import ./family { Family, Id, Person, you }
import ./kinship { Blood, are_half_siblings, is_kin, is_tie, nearest_kin }

pub table Goal | title: Str          | wording: Str                          | need: Int | reward: Int {
  cousins      | "Cousin Club"       | "Four first cousins"                  | 4         | 7
  young_uncle  | "Little Uncle"      | "An uncle younger than his niece"     | 1         | 13
  aunts        | "Aunt Hill"         | "Three aunts"                         | 3         | 8
  halves       | "Better Halves"     | "Three half siblings"                 | 3         | 5
  grandparents | "Spoiled Rotten"    | "Three grandparents"                  | 3         | 9
  children     | "The Kids' Table"   | "Five children under 13"              | 5         | 7
  married      | "Plus-Ones"         | "Eight people who have married"       | 8         | 9
  remarried    | "Second Time Lucky" | "Three people who have married twice" | 3         | 9
  elders       | "The Old Guard"     | "Four people aged 65 or over"         | 4         | 9
  nieces       | "The Fun One"       | "Three nieces or nephews"             | 3         | 10
  removed      | "Who Is That?"      | "Two cousins once removed"            | 2         | 11
  siblings     | "Full House"        | "Three full siblings"                 | 3         | 7
  twins        | "Seeing Double"     | "Four twins"                          | 4         | 5
  teenagers    | "Not Smiling"       | "Four teenagers"                      | 4         | 9
  in_laws      | "The Outlaws"       | "Five people who aren't blood kin"    | 5         | 8
  forebear     | "Living History"    | "A great-grandparent"                 | 1         | 9
}

pub const child_ages = Ages { youngest: 0, oldest: 12 }
pub const teen_ages = Ages { youngest: 13, oldest: 19 }

// The next four say what each goal's wording means, in terms of the tree alone.

spec fn is_full_or_half(tree: Family, id: Id, up: Int, down: Int) -> Bool {
  is_kin(tree, id, up, down, false) or is_kin(tree, id, up, down, true)
}

spec fn has_older_niece(tree: Family, id: Id) -> Bool {
  require id < tree.people.size

  any sibling in 0..tree.people.size {
    (tree.are_full_siblings(id, sibling) or are_half_siblings(tree, id, sibling))
      and any niece, person in tree.people {
        tree.is_parent(sibling, niece)
          and person.sex == :female
          and person.age > tree.people[id].age
      }
  }
}

pub spec fn is_asked_for(goal: Goal, tree: Family, id: Id) -> Bool {
  require id < tree.people.size

  Person { sex, age, .. } = tree.people[id]
  match goal {
    :cousins => is_full_or_half(tree, id, 2, 2)
    :young_uncle => sex == :male and has_older_niece(tree, id)
    :aunts => sex == :female and is_full_or_half(tree, id, 2, 1)
    :halves => are_half_siblings(tree, you, id)
    :grandparents => is_kin(tree, id, 2, 0, false)
    :children => age <= 12
    :married => tree.is_married(id)
    :remarried => tree.has_married_twice(id)
    :elders => age >= 65
    :nieces => is_full_or_half(tree, id, 1, 2)
    :removed => any it: Blood {
      is_kin(tree, id, it.up, it.down, it.is_half)
        and it.up >= 2
        and it.down >= 2
        and (it.up == it.down + 1 or it.down == it.up + 1)
    }
    :siblings => tree.are_full_siblings(you, id)
    :twins => any other, twin in tree.people {
      tree.are_full_siblings(id, other) and twin.age == age
    }
    :teenagers => 13 <= age <= 19
    :in_laws => every it: Blood { not is_kin(tree, id, it.up, it.down, it.is_half) }
    :forebear => is_kin(tree, id, 3, 0, false)
  }
}

pub spec fn is_achieved(goal: Goal, tree: Family) -> Bool {
  range_list(0, tree.people.size).count(id => is_asked_for(goal, tree, id)) >= match goal {
    :young_uncle | :forebear => 1
    :removed => 2
    :aunts | :halves | :grandparents | :remarried | :nieces | :siblings => 3
    :cousins | :elders | :twins | :teenagers => 4
    :children | :in_laws => 5
    :married => 8
  }
}

// Whether one person is of the kind that the goal asks for. `tie` is their blood tie to you. A half
// tie counts as well as a full one, unless the goal says otherwise.
pub fn qualifies(goal: Goal, tree: Family, id: Id, tie: Blood?) -> Bool {
  require id < tree.people.size
  claim if is_tie(tree, id, tie) { result == is_asked_for(goal, tree, id) }

  proof if is_tie(tree, id, tie) { nearest_kin(tree, id, tie) }

  person = tree.people[id]
  match goal {
    :cousins => tie is some(Blood { up: 2, down: 2, .. })
    :young_uncle => person.sex == :male and is_younger_than_a_niece(tree, id)
    :aunts => tie is some(Blood { up: 2, down: 1, .. }) and person.sex == :female
    :halves => tie is some(Blood { up: 1, down: 1, is_half: true })
    :grandparents => tie is some(Blood { up: 2, down: 0, .. })
    :children => child_ages.has(person.age)
    :married => tree.partners_of(id).size >= 1
    :remarried => tree.partners_of(id).size >= 2
    :elders => person.age >= 65
    :nieces => tie is some(Blood { up: 1, down: 2, .. })
    :removed => tie is some(blood) and is_cousin_once_removed(blood)
    :siblings => tie is some(Blood { up: 1, down: 1, is_half: false })
    :twins => full_siblings(tree, id).any(other => tree.people[other].age == person.age)
    :teenagers => teen_ages.has(person.age)
    :in_laws => tie is none
    :forebear => tie is some(Blood { up: 3, down: 0, .. })
  }
}

pub fn is_cousin_once_removed(blood: Blood) -> Bool {
  min(blood.up, blood.down) >= 2 and (blood.up - blood.down).abs() == 1
}

// The niece can be anyone in the tree.
fn is_younger_than_a_niece(tree: Family, id: Id) -> Bool {
  require id < tree.people.size
  claim result == has_older_niece(tree, id)

  siblings_of(tree, id).any(sibling => has_daughter_over(tree, sibling, tree.people[id].age))
}

fn has_daughter_over(tree: Family, id: Id, age: Int) -> Bool {
  claim result == any child, person in tree.people {
    tree.is_parent(id, child) and person.sex == :female and person.age > age
  }

  children_of(tree, id)
    .any(child => tree.people[child].sex == :female and tree.people[child].age > age)
}

// Full ones and half ones. Some may be listed twice.
fn siblings_of(tree: Family, id: Id) -> List<Id> {
  require id < tree.people.size
  claim every other: Id {
    result.has(other) == (tree.are_full_siblings(id, other) or are_half_siblings(tree, id, other))
  }

  half_or_full = tree.parents_of(id).flat_map(parent => children_of(tree, parent))
  prove every other: Id {
    half_or_full.has(other) == any parent in 0..tree.people.size {
      tree.is_parent(parent, id) and tree.is_parent(parent, other)
    }
  }

  full_siblings(tree, id) + half_or_full.filter(other => other != id)
}

fn full_siblings(tree: Family, id: Id) -> List<Id> {
  require id < tree.people.size
  claim every other: Id { result.has(other) == tree.are_full_siblings(id, other) }

  tree.households[tree.home_of(id)].children.filter(other => other != id)
}

fn children_of(tree: Family, id: Id) -> List<Id> {
  claim every child: Id { result.has(child) == tree.is_parent(id, child) }

  tree.headed_by(id).flat_map(at => tree.households[at].children)
}

// A goal, and the people who count toward it.
pub data Progress { goal: Goal, counted: List<Id> }

pub fn Progress.is_met(self) -> Bool { @counted.size >= @goal.need }

// The count to show, which stops at what the goal needs.
pub fn Progress.steps(self) -> Int { min(@counted.size, @goal.need) }

pub fn Progress.points(self) -> Int {
  if @is_met() { @goal.reward } else { 0 }
}

// Whether the people who are counted are exactly those whom the goal asks for, and nobody is
// counted twice, even if they qualify in two ways.
pub spec fn Progress.is_true_of(self, tree: Family) -> Bool {
  (every id in @counted { id < tree.people.size and is_asked_for(@goal, tree, id) })
    and (every id in 0..tree.people.size {
      if is_asked_for(@goal, tree, id) { @counted.has(id) }
    })
    and every later in 0..@counted.size {
      every earlier in 0..later { @counted[earlier] != @counted[later] }
    }
}

// How many of the people whom the goal needs are in the tree.
pub spec fn steps_taken(goal: Goal, tree: Family) -> Int {
  min(range_list(0, tree.people.size).count(id => is_asked_for(goal, tree, id)), goal.need)
}

pub spec fn reward_won(goal: Goal, tree: Family) -> Int {
  if is_achieved(goal, tree) { goal.reward } else { 0 }
}

// `ties` has each person's blood tie to you.
pub fn progress(goal: Goal, tree: Family, ties: [Blood?]) -> Progress {
  require ties.size == tree.people.size
  proved require every id, tie in ties { is_tie(tree, id, tie) }
  claim result.goal == goal and result.is_true_of(tree)
  claim result.is_met() == is_achieved(goal, tree) and result.points() == reward_won(goal, tree)
  claim result.steps() == steps_taken(goal, tree)

  var counted = List<Id>()
  for id in 0..tree.people.size {
    invariant counted.size == range_list(0, id).count(it => is_asked_for(goal, tree, it))

    if qualifies(goal, tree, id, ties[id]) { counted.push(id) }
  }

  Progress { goal, counted }
}
