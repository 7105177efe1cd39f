import ./family { you }
import ./helpers { Growth, clan, grow, join, man, trio, woman }
import ./kinship { blood_ties }

fn names(goal: Goal, tree: Family) -> List<Text> {
  progress(goal, tree, blood_ties(tree, you)).counted.map(id => tree.people[id].name)
}

test "each goal counts the people that its words describe" {
  tree = clan()
  expect names(:cousins, tree) == ["Coz"]
  expect names(:aunts, tree) == ["Aunt"]
  expect names(:halves, tree) == ["Half", "Twin"]
  expect names(:grandparents, tree) == ["Gran"]
  expect names(:children, tree) == ["Tot", "Ona", "Bro"]
  expect names(:remarried, tree) == ["Mom"]
  expect names(:elders, tree) == ["Gran", "Elder", "Step"]
  expect names(:nieces, tree) == ["Nia", "Ona"]
  expect names(:removed, tree) == ["Tot"]
  expect names(:siblings, tree) == ["Sis", "Bro"]
  expect names(:twins, tree) == ["Half", "Twin"]
  expect names(:teenagers, tree) == ["Half", "Twin", "Nia"]
  expect names(:in_laws, tree) == ["Step"]
  expect names(:forebear, tree) == ["Elder"]
}

test "someone who qualifies twice over is counted once" {
  expect names(:married, clan()) == ["Mom", "Dad", "Step"]
  expect names(:young_uncle, clan()) == ["Bro"]
}

test "a little uncle is male, and strictly younger than a niece who is female" {
  var tree = trio()
  join(edit tree, man("Step", 49), :second_spouse, "Mom")
  join(edit tree, man("Same", 5), :child, "Step")
  join(edit tree, woman("Girl", 2), :child, "Step")
  join(edit tree, woman("Niece", 5), :child, "Ada")
  join(edit tree, man("Nephew", 9), :child, "Ada")
  expect names(:young_uncle, tree) == []
  join(edit tree, man("Baby", 4), :child, "Step")
  expect names(:young_uncle, tree) == ["Baby"]
}

test "little uncles agree with everyone's blood ties" (steps: List<Growth>) {
  tree = grow(steps)
  for id, uncle in tree.people {
    var has_older_niece = false
    for other, tie in blood_ties(tree, id) {
      niece = tree.people[other]
      if tie is some(Blood { up: 1, down: 2, .. })
          and niece.sex == :female
          and niece.age > uncle.age {
        has_older_niece = true
      }
    }

    expect qualifies(:young_uncle, tree, id, none) == (uncle.sex == :male and has_older_niece)
  }
}

test "a goal pays its reward once it's met, and never more" {
  expect Progress { goal: :cousins, counted: [3, 4, 5] }.points() == 0
  expect Progress { goal: :cousins, counted: [3, 4, 5, 6] }.points() == 7
  expect Progress { goal: :cousins, counted: [3, 4, 5, 6, 7, 8, 9, 10] }.points() == 7
}

test "a parent's cousin is once removed, and a great-aunt isn't an aunt" {
  var tree = trio()
  join(edit tree, woman("Gran", 75), :parent, "Mom")
  join(edit tree, woman("Great", 72), :sibling, "Gran")
  join(edit tree, man("Once", 45), :child, "Great")
  join(edit tree, man("Second", 20), :child, "Once")
  expect names(:removed, tree) == ["Once"]
  expect names(:aunts, tree) == [] and names(:cousins, tree) == []
}
