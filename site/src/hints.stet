// What the page suggests for a goal that nobody counts toward yet. A hint asks only for steps that
// some deck's cards could take, at the ages in the tree, and never for someone who's already there.
import ./ages { Ages, any_age }
import ./deck { ages_dealt, could_deal }
import ./family { Family, Id, generation_gap, peer_span, widest_gap, you }
import ./goals { Goal, child_ages, teen_ages }
import ./openings {
  could_be_little_uncle, could_grow, could_have_child, could_have_little_uncle, could_have_parent,
  could_have_sibling, homes_of_siblings,
}
import ./phrases { one_of }

const baby_age = ages_dealt(:child).youngest
const youngest_parent = baby_age + generation_gap

// Past these ages, no card could be someone's parent, or their sibling.
const oldest_with_parent = ages_dealt(:parent).oldest - generation_gap
const oldest_with_sibling = ages_dealt(:sibling).oldest + peer_span

pub fn hint(goal: Goal, tree: Family) -> Text {
  parents = tree.parents_of(you)
  match goal {
    // These steps are open in any family that has nobody for the goal.
    :cousins => "Give your aunts and uncles children."
    :halves if parents.any(id => tree.partners_of(id).size == 2) =>
      "Add children to a parent's second marriage."
    :halves => "Let a parent remarry, and then add children."
    :married => "Anyone of 21 or over can marry."
    :remarried => "A second spouse can remarry too."
    :siblings => "Give your parents more children."
    :twins => "Any full siblings of the same age count."
    :in_laws => "Spouses count, and so do their families."

    :aunts if parents.any(id => could_have_sibling(tree, id, any_age)) =>
      "Give your parents sisters."
    :aunts => no_card_for("your aunt")
    :children if could_add_child(tree, child_ages) => "Anyone's children will do."
    :children => no_card_for("a child under 13")
    :teenagers if could_add_child(tree, teen_ages) => "Anyone from 13 to 19 will do."
    :teenagers => no_card_for("a teenager")
    :elders if could_add_grandparent(tree, any_age.up_to(oldest_with_sibling)) =>
      "Add grandparents, and then their siblings."
    :elders | :grandparents if could_add_grandparent(tree, any_age) => "Give your parents parents."
    :elders | :grandparents => no_card_for("a grandparent")
    :young_uncle => young_uncle_hint(tree)
    :nieces => nieces_hint(tree)
    :removed => removed_hint(tree)
    :forebear => forebear_hint(tree)
  }
}

fn no_card_for(whom: Str) -> Text { "As your family stands, no card could be {whom}." }

fn could_add_child(tree: Family, wanted: Ages) -> Bool {
  any at in 0..tree.households.size { could_grow(tree, at, wanted) }
}

fn could_add_grandparent(tree: Family, wanted: Ages) -> Bool {
  tree.parents_of(you).any(id => could_have_parent(tree, id, wanted))
}

fn everyone(tree: Family) -> List<Id> { List.filled_by(tree.people.size, id => id) }

fn grandparents(tree: Family) -> List<Id> {
  tree.parents_of(you).flat_map(id => tree.parents_of(id))
}

// The names in the order that people joined.
fn any_of(tree: Family, ids: [Id]) -> Text { one_of(ids.sorted().map(id => tree.people[id].name)) }

fn forebear_hint(tree: Family) -> Text {
  ready = grandparents(tree).filter(id => could_have_parent(tree, id, any_age))
  if not ready.is_empty() { return "Give {any_of(tree, ready)} a parent." }
  young_enough = any_age.up_to(oldest_with_parent)
  if could_add_grandparent(tree, young_enough) {
    whom = if grandparents(tree).is_empty() { "A grandparent" } else { "A younger grandparent" }
    return "{whom} has to come first."
  }

  is_ever_possible = tree.parents_of(you)
    .any(id => could_deal(:parent, young_enough.from(tree.people[id].age + generation_gap)))
  if is_ever_possible {
    no_card_for("a young enough grandparent")
  } else {
    "This goal can't be met at your age."
  }
}

fn nieces_hint(tree: Family) -> Text {
  ready = everyone(tree).filter(id => {
    is_sibling = id != you and homes_of_siblings(tree, you).has(tree.home_of(id))
    is_sibling and could_have_child(tree, id, any_age)
  })

  if not ready.is_empty() { return "Give {any_of(tree, ready)} children." }
  if could_have_sibling(tree, you, any_age.from(youngest_parent)) {
    "You'll need a grown-up brother or sister, of {youngest_parent} or over."
  } else {
    no_card_for("a grown-up brother or sister")
  }
}

fn removed_hint(tree: Family) -> Text {
  below = tree.parents_of(you).any(id => could_branch(tree, id, 2))
  above = grandparents(tree).any(id => could_branch(tree, id, 1))
    or could_add_grandparent(tree, any_age.up_to(oldest_with_sibling))
  match (below, above) {
    (true, true) => "That's a cousin's child, or a parent's cousin."
    (true, false) => "That's a cousin's child."
    (false, true) => "That's a parent's cousin."
    (false, false) => no_card_for("a cousin once removed")
  }
}

// Whether a sibling of `id`, who may be yet to come, could have a descendant this many generations
// down.
fn could_branch(tree: Family, id: Id, generations: Int) -> Bool {
  homes_of_siblings(tree, id).any(at => could_descend(tree, at, generations, apart_from: id))
}

// The same for a child of the household.
fn could_descend(tree: Family, at: Size, generations: Int, apart_from: Id) -> Bool {
  if could_grow(tree, at, any_age.from(baby_age + generations * generation_gap)) { return true }
  generations > 0 and tree.households[at].children.any(child => {
    child != apart_from
      and tree.headed_by(child).any(own => could_descend(tree, own, generations - 1, apart_from))
  })
}

fn young_uncle_hint(tree: Family) -> Text {
  if not has_child_of_second_marriage(tree)
      and tree.parents_of(you).any(id => could_have_late_baby(tree, id)) {
    return "A late baby for a parent's second marriage helps."
  }

  niece_fits = everyone(tree).any(id => could_be_little_uncle(tree, id))
  uncle_fits = everyone(tree).any(id => could_have_little_uncle(tree, id))
  match (niece_fits, uncle_fits) {
    (true, true) => "Give a boy an older niece, or a girl a younger uncle."
    (true, false) => "Give a boy an older niece."
    (false, true) => "Give a girl a younger uncle."
    (false, false) => brother_and_daughter(tree) else no_card_for("a little uncle or his niece")
  }
}

fn has_child_of_second_marriage(tree: Family) -> Bool {
  any id in 0..tree.people.size {
    tree.headed_by(id) is [_, second] and not tree.households[second].children.is_empty()
  }
}

fn could_have_late_baby(tree: Family, id: Id) -> Bool {
  if tree.headed_by(id) is [_, second] { return could_grow(tree, second, any_age.up_to(baby_age)) }
  tree.people[id].age <= baby_age + widest_gap
}

// Names the first person who could be given both a little uncle and his niece.
fn brother_and_daughter(tree: Family) -> Text? {
  for id, person in tree.people {
    for age in reverse 0..person.age {
      if could_have_sibling(tree, id, any_age.up_to(age))
          and could_have_child(tree, id, any_age.from(age + 1)) {
        return "Give {person.name} a brother of {age} or under, and then a daughter who's older than he is."
      }
    }
  }

  none
}
