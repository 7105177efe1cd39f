// What the page suggests for a goal that nobody counts toward yet.
import ./advice { one_of }
import ./family { Family, Person, generation_gap, you }
import ./goals { Goal }
import ./kinship { Blood, blood_ties }

// No card has a child under 1.
const youngest_parent = generation_gap + 1

// A hint never asks for someone who's already in the tree.
pub fn hint(goal: Goal, tree: Family) -> Text {
  var grandparents = List<Text>(), grown_siblings = List<Text>()
  for id, tie in blood_ties(tree, you) {
    Person { name, age, .. } = tree.people[id]
    match tie {
      some(Blood { up: 2, down: 0, .. }) => grandparents.push(name)
      some(Blood { up: 1, down: 1, .. }) if age >= youngest_parent => grown_siblings.push(name)
      else => {}
    }
  }

  match goal {
    :forebear if not grandparents.is_empty() => "Give {one_of(grandparents)} a parent."
    :nieces if not grown_siblings.is_empty() => "Give {one_of(grown_siblings)} children."
    :halves if tree.parents_of(you).any(parent => tree.partners_of(parent).size == 2) =>
      "Add children to a parent's second marriage."
    :young_uncle if has_child_of_second_marriage(tree) =>
      "Give a boy an older niece, or a girl a younger uncle."
    else => first_hint(goal)
  }
}

fn has_child_of_second_marriage(tree: Family) -> Bool {
  any id in 0..tree.people.size {
    tree.headed_by(id) is [_, second] and not tree.households[second].children.is_empty()
  }
}

table first_hint(goal: Goal) -> Text {
  :cousins      => "Give your aunts and uncles children."
  :young_uncle  => "A late baby for a parent's second marriage helps."
  :aunts        => "Give your parents sisters."
  :halves       => "Let a parent remarry, and then add children."
  :grandparents => "Give your parents parents."
  :children     => "Anyone's children will do."
  :married      => "Anyone of 21 or over can marry."
  :remarried    => "A second spouse can remarry too."
  :elders       => "Add grandparents, and then their siblings."
  :nieces       => "You'll need a grown-up brother or sister, of {youngest_parent} or over."
  :removed      => "That's a cousin's child, or a parent's cousin."
  :siblings     => "Give your parents more children."
  :twins        => "Any full siblings of the same age count."
  :teenagers    => "Anyone from 13 to 19 will do."
  :in_laws      => "Spouses count, and so do their families."
  :forebear     => "A grandparent has to come first."
}
