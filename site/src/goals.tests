import ./family { you }
import ./helpers { Growth, clan, grow, join, man, sprawl, trio, woman }
import ./kinship { blood_ties }

fn names(goal: Goal, tree: Family) -> List<Text> {
  progress(goal, tree, blood_ties(tree, you)).counted.map(id => tree.people[id].name)
}

test "each goal counts the people that its words describe" {
  tree = clan()
  expect names(:cousins, tree) == ["Coz"]
  expect names(:aunts, tree) == ["Aunt"]
  expect names(:halves, tree) == ["Half", "Twin"]
  expect names(:grandparents, tree) == ["Gran"]
  expect names(:children, tree) == ["Tot", "Ona", "Bro"]
  expect names(:remarried, tree) == ["Mom"]
  expect names(:elders, tree) == ["Gran", "Elder", "Step"]
  expect names(:nieces, tree) == ["Nia", "Ona"]
  expect names(:removed, tree) == ["Tot"]
  expect names(:siblings, tree) == ["Sis", "Bro"]
  expect names(:twins, tree) == ["Half", "Twin"]
  expect names(:teenagers, tree) == ["Half", "Twin", "Nia"]
  expect names(:in_laws, tree) == ["Step"]
  expect names(:forebear, tree) == ["Elder"]
}

test "someone who qualifies twice over is counted once" {
  expect names(:married, clan()) == ["Mom", "Dad", "Step"]
  expect names(:young_uncle, clan()) == ["Bro"]
}

test "a little uncle is male, and strictly younger than a niece who is female" {
  var tree = trio()
  join(edit tree, man("Step", 49), :second_spouse, "Mom")
  join(edit tree, man("Same", 5), :child, "Step")
  join(edit tree, woman("Girl", 2), :child, "Step")
  join(edit tree, woman("Niece", 5), :child, "Ada")
  join(edit tree, man("Nephew", 9), :child, "Ada")
  expect names(:young_uncle, tree) == []
  join(edit tree, man("Baby", 4), :child, "Step")
  expect names(:young_uncle, tree) == ["Baby"]
}

test "little uncles agree with everyone's blood ties" (steps: List<Growth>) {
  tree = grow(steps)
  for id, uncle in tree.people {
    var has_older_niece = false
    for other, tie in blood_ties(tree, id) {
      niece = tree.people[other]
      if tie is some(Blood { up: 1, down: 2, .. })
          and niece.sex == :female
          and niece.age > uncle.age {
        has_older_niece = true
      }
    }

    expect qualifies(:young_uncle, tree, id, none) == (uncle.sex == :male and has_older_niece)
  }
}

test "a goal pays its reward once it's met, and never more" {
  expect Progress { goal: :cousins, counted: [3, 4, 5] }.points() == 0
  expect Progress { goal: :cousins, counted: [3, 4, 5, 6] }.points() == 7
  expect Progress { goal: :cousins, counted: [3, 4, 5, 6, 7, 8, 9, 10] }.points() == 7
}

test "a parent's cousin is once removed, and a great-aunt isn't an aunt" {
  var tree = trio()
  join(edit tree, woman("Gran", 75), :parent, "Mom")
  join(edit tree, woman("Great", 72), :sibling, "Gran")
  join(edit tree, man("Once", 45), :child, "Great")
  join(edit tree, man("Second", 20), :child, "Once")
  expect names(:removed, tree) == ["Once"]
  expect names(:aunts, tree) == [] and names(:cousins, tree) == []
}

test "half relatives count, except as full siblings" {
  var tree = trio()
  join(edit tree, woman("Gran", 75), :parent, "Mom")
  join(edit tree, man("Gramps", 75), :parent, "Mom")
  join(edit tree, man("Pop", 70), :second_spouse, "Gran")
  join(edit tree, woman("Aunt", 45), :child, "Pop")
  join(edit tree, man("Coz", 22), :child, "Aunt")
  join(edit tree, man("Tot", 2), :child, "Coz")
  join(edit tree, woman("Step", 50), :second_spouse, "Dad")
  join(edit tree, man("Half", 27), :child, "Step")
  join(edit tree, man("Nef", 3), :child, "Half")
  expect names(:aunts, tree) == ["Aunt"]
  expect names(:cousins, tree) == ["Coz"]
  expect names(:removed, tree) == ["Tot"]
  expect names(:nieces, tree) == ["Nef"]

  // Half is Ada's age, but isn't her twin, and Pop and Step only married in.
  expect names(:siblings, tree) == [] and names(:twins, tree) == []
  expect names(:grandparents, tree) == ["Gran", "Gramps"]
  expect names(:in_laws, tree) == ["Pop", "Step"]
}

// How many people the goal's own words ask for.
fn number_in_wording(goal: Goal) -> Int {
  match goal.wording.cut(' ').0 {
    "A" | "An" => 1
    "Two" => 2
    "Three" => 3
    "Four" => 4
    "Five" => 5
    "Eight" => 8
    else => panic("no number in {goal.wording}")
  }
}

test "each goal is met by the number of people that it names, and by no fewer" {
  for goal in Goal.all {
    asked = number_in_wording(goal)
    for count in 0..=16 {
      standing = Progress { goal, counted: List.filled_by(count, id => Id(id)) }
      expect standing.is_met() == (count >= asked)
      expect standing.steps() == min(count, asked)
      expect standing.points() == if count >= asked { goal.reward } else { 0 }
    }
  }
}

expect Goal.all.map(goal => goal.reward) == [7, 13, 8, 5, 9, 7, 9, 9, 9, 10, 11, 7, 5, 9, 8, 9]

test "the goals about age begin and end where they say" {
  for age in 0..=120 {
    tree = Family(woman("Ada", age))
    expect names(:children, tree).is_empty() == (age > 12)
    expect names(:teenagers, tree).is_empty() == (age < 13 or age > 19)
    expect names(:elders, tree).is_empty() == (age < 65)
  }
}

// The model follows each goal's words from parent to child, and knows nothing of blood ties.

fn everyone(tree: Family) -> List<Id> { List.filled_by(tree.people.size, id => Id(id)) }

fn parents(tree: Family, ids: [Id]) -> List<Id> {
  everyone(tree).filter(it => ids.any(id => tree.is_parent(it, id)))
}

fn children(tree: Family, ids: [Id]) -> List<Id> {
  everyone(tree).filter(it => ids.any(id => tree.is_parent(id, it)))
}

// Full ones and half ones.
fn siblings(tree: Family, ids: [Id]) -> List<Id> {
  everyone(tree).filter(it => ids.any(id => {
    tree.are_full_siblings(it, id) or (it != id and children(tree, parents(tree, [id])).has(it))
  }))
}

fn blood_kin(tree: Family) -> List<Id> {
  var found: List<Id> = [you]
  for _ in tree.people { found = Set.of(found + parents(tree, found)).keys() }
  found += siblings(tree, found)
  for _ in tree.people { found = Set.of(found + children(tree, found)).keys() }
  found
}

fn model(goal: Goal, tree: Family) -> List<Id> {
  all = everyone(tree)
  folks = parents(tree, [you])
  grandparents = parents(tree, folks)
  cousins = children(tree, siblings(tree, folks))
  match goal {
    :cousins => cousins
    :young_uncle => all.filter(id => {
      uncle = tree.people[id]
      uncle.sex == :male
        and children(tree, siblings(tree, [id]))
          .any(it => tree.people[it].sex == :female and tree.people[it].age > uncle.age)
    })
    :aunts => siblings(tree, folks).filter(id => tree.people[id].sex == :female)
    :halves => siblings(tree, [you]).filter(id => not tree.are_full_siblings(id, you))
    :grandparents => grandparents
    :children => all.filter(id => tree.people[id].age <= 12)
    :married => all.filter(id => all.any(it => tree.are_partners(id, it)))
    :remarried => all.filter(id => all.count(it => tree.are_partners(id, it)) == 2)
    :elders => all.filter(id => tree.people[id].age > 64)
    :nieces => children(tree, siblings(tree, [you]))
    :removed => {
      // A first cousin's child, a parent's first cousin, and so on for each degree.
      var found = List<Id>(), line = copy folks
      for degree in 1..8 {
        var kin = siblings(tree, line)
        for _ in 1..degree { kin = children(tree, kin) }
        if degree > 1 { found += kin }
        found += children(tree, children(tree, kin))
        line = parents(tree, line)
      }

      found.sorted()
    }
    :siblings => all.filter(id => tree.are_full_siblings(id, you))
    :twins => all.filter(id => {
      all.any(it => tree.are_full_siblings(id, it) and tree.people[it].age == tree.people[id].age)
    })
    :teenagers => all.filter(id => 12 < tree.people[id].age < 20)
    :in_laws => {
      kin = blood_kin(tree)
      all.filter(id => not kin.has(id))
    }
    :forebear => parents(tree, grandparents)
  }
}

test "each goal counts the people that its words lead to" (seed: u32) {
  tree = sprawl(seed)
  for goal in Goal.all {
    expect progress(goal, tree, blood_ties(tree, you)).counted == model(goal, tree)
  }
}
