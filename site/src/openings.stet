// Whether a card that some deck holds could join a family in a given place, at the ages that are
// wanted. Seats and picks aren't considered.
//
// The hints ask these questions, and so do the rivals, through groundwork.stet. A saved game
// replays the rivals' picks, so changing an answer here would rewrite it. If a hint needs another
// answer, give it a function of its own.
import ./ages { Ages, any_age, no_age }
import ./deck { could_deal }
import ./family {
  Family, Id, Person, generation_gap, marrying_age, most_children, peer_span, widest_gap,
}

// Whether `id` is a man or a boy whose sister or brother could have a daughter older than he is.
pub fn could_be_little_uncle(tree: Family, id: Id) -> Bool {
  person = tree.people[id]
  person.sex == :male and homes_of_siblings(tree, id).any(at => {
    tree.households[at].children.any(
      sibling => could_have_child(tree, sibling, any_age.from(person.age + 1))
    )
  })
}

// Whether `id` is a woman or a girl whose parent could have a brother younger than she is.
pub fn could_have_little_uncle(tree: Family, id: Id) -> Bool {
  person = tree.people[id]
  person.sex == :female
    and tree.parents_of(id)
      .any(parent => could_have_sibling(tree, parent, any_age.up_to(person.age - 1)))
}

// The households whose children are `id`'s full or half siblings.
pub fn homes_of_siblings(tree: Family, id: Id) -> List<Size> {
  [tree.home_of(id)] + tree.parents_of(id).flat_map(parent => tree.headed_by(parent))
}

pub fn could_have_child(tree: Family, id: Id, wanted: Ages) -> Bool {
  tree.headed_by(id).any(at => could_grow(tree, at, wanted))
}

pub fn could_have_sibling(tree: Family, id: Id, wanted: Ages) -> Bool {
  homes_of_siblings(tree, id).any(at => could_grow(tree, at, wanted))
}

pub fn could_have_parent(tree: Family, id: Id, wanted: Ages) -> Bool {
  could_deal(:parent, ages_for_parent(tree, tree.home_of(id)).within(wanted))
}

// A child card needs a parent to attach to, and a sibling card needs another child.
pub fn could_grow(tree: Family, at: Size, wanted: Ages) -> Bool {
  household = tree.households[at]
  ages = ages_for_child(tree, at).within(wanted)
  (not household.parents.is_empty() and could_deal(:child, ages))
    or (not household.children.is_empty() and could_deal(:sibling, ages))
}

// The ages at which the household would take in a child, if there's a seat.
fn ages_for_child(tree: Family, at: Size) -> Ages {
  require at < tree.households.size
  claim every child: Person {
    tree.has_room_for_child(child, at)
      == (tree.free_seats() > 0 and result.youngest <= child.age <= result.oldest)
  }

  household = tree.households[at]
  if household.children.size >= most_children { return no_age }
  var ages = any_age
  for id in household.parents {
    ages = ages.from(tree.people[id].age - widest_gap).up_to(tree.people[id].age - generation_gap)
  }

  for id in household.children {
    ages = ages.from(tree.people[id].age - peer_span).up_to(tree.people[id].age + peer_span)
  }

  ages
}

// The ages at which the household would take in a parent, if there's a seat.
fn ages_for_parent(tree: Family, at: Size) -> Ages {
  require at < tree.households.size
  claim every parent: Person {
    tree.has_room_for_parent(parent, at)
      == (tree.free_seats() > 0 and result.youngest <= parent.age <= result.oldest)
  }

  household = tree.households[at]
  if household.parents.size == 2 { return no_age }
  var ages = any_age
  for id in household.parents {
    age = tree.people[id].age
    if age < marrying_age { return no_age }
    ages = ages.from(max(marrying_age, age - peer_span)).up_to(age + peer_span)
  }

  for id in household.children {
    ages = ages.from(tree.people[id].age + generation_gap).up_to(tree.people[id].age + widest_gap)
  }

  ages
}
