// Groundwork: a relative who doesn't count toward a goal, but through whom someone could, such as
// an aunt for a goal of cousins. It's only groundwork if the deck has a card that would fit there,
// and a pick is left for that card. If nobody can go home, a seat has to be left too.
import ./cards { Role }
import ./deck { could_deal }
import ./edition { Edition }
import ./family {
  Family, Id, Person, generation_gap, marrying_age, most_children, peer_span, widest_gap, you,
}
import ./goals { Goal, is_cousin_once_removed }
import ./kinship { Blood }

// `ties` has each person's blood tie to you, and `picks_left` is how many are still to come.
pub fn has_groundwork(
  goal: Goal,
  tree: Family,
  ties: [Blood?],
  picks_left: Int,
  edition: Edition,
) -> Bool {
  cards_left = if edition.can_make_room() { picks_left } else { min(picks_left, tree.free_seats()) }
  if cards_left < 1 { return false }

  for id, tie in ties {
    is_useful = match (goal, tie) {
      (:cousins, some(Blood { up: 2, down: 1, .. })) => could_have_child(tree, id, any_age)
      (:nieces, some(Blood { up: 1, down: 1, .. })) => could_have_child(tree, id, any_age)
      (:removed, some(blood)) if is_cousin_once_removed(Blood { ..blood, down: blood.down + 1 }) =>
        could_have_child(tree, id, any_age)

      // This takes two cards: a cousin who is old enough to be a parent, and then their child.
      (:removed, some(Blood { up: 2, down: 1, .. })) =>
        cards_left >= 2 and could_have_child(tree, id, any_age.from(generation_gap + 1))
      (:forebear, some(Blood { up: 2, down: 0, .. })) =>
        tree.parents_of(id).is_empty() and could_have_parent(tree, id, any_age)
      (:halves, some(Blood { up: 1, down: 0, .. })) =>
        tree.headed_by(id).any(at => at != tree.home_of(you) and could_grow(tree, at, any_age))
      (:young_uncle, _) => could_be_little_uncle(tree, id) or could_have_little_uncle(tree, id)
      else => false
    }

    if is_useful { return true }
  }

  false
}

// Whether `id` is a man or a boy whose sister or brother could have a daughter older than he is.
pub fn could_be_little_uncle(tree: Family, id: Id) -> Bool {
  person = tree.people[id]
  person.sex == :male and homes_of_siblings(tree, id).any(at => {
    tree.households[at].children.any(
      sibling => could_have_child(tree, sibling, any_age.from(person.age + 1))
    )
  })
}

// Whether `id` is a woman or a girl whose parent could have a brother younger than she is.
pub fn could_have_little_uncle(tree: Family, id: Id) -> Bool {
  person = tree.people[id]
  person.sex == :female
    and tree.parents_of(id)
      .any(parent => could_have_sibling(tree, parent, any_age.up_to(person.age - 1)))
}

// The households whose children are `id`'s full or half siblings.
pub fn homes_of_siblings(tree: Family, id: Id) -> List<Size> {
  [tree.home_of(id)] + tree.parents_of(id).flat_map(parent => tree.headed_by(parent))
}

pub fn could_have_child(tree: Family, id: Id, wanted: Ages) -> Bool {
  tree.headed_by(id).any(at => could_grow(tree, at, wanted))
}

pub fn could_have_sibling(tree: Family, id: Id, wanted: Ages) -> Bool {
  homes_of_siblings(tree, id).any(at => could_grow(tree, at, wanted))
}

pub fn could_have_parent(tree: Family, id: Id, wanted: Ages) -> Bool {
  is_dealt(
    :parent,
    ages_for_parent(tree, tree.home_of(id)).from(wanted.youngest).up_to(wanted.oldest),
  )
}

// A child card needs a parent to attach to, and a sibling card needs another child.
pub fn could_grow(tree: Family, at: Size, wanted: Ages) -> Bool {
  household = tree.households[at]
  ages = ages_for_child(tree, at).from(wanted.youngest).up_to(wanted.oldest)
  (not household.parents.is_empty() and is_dealt(:child, ages))
    or (not household.children.is_empty() and is_dealt(:sibling, ages))
}

fn is_dealt(role: Role, ages: Ages) -> Bool { could_deal(role, ages.youngest, ages.oldest) }

// Both ends are included, so there are none if `youngest` is the greater.
pub data Ages { youngest: Int, oldest: Int }

pub const any_age = Ages { youngest: 0, oldest: 120 }
const no_age = Ages { youngest: 1, oldest: 0 }

pub fn Ages.from(self, age: Int) -> Ages { Ages { ..self, youngest: max(@youngest, age) } }
pub fn Ages.up_to(self, age: Int) -> Ages { Ages { ..self, oldest: min(@oldest, age) } }

// The ages at which the household would take in a child, if there's a seat.
fn ages_for_child(tree: Family, at: Size) -> Ages {
  require at < tree.households.size
  claim every child: Person {
    tree.has_room_for_child(child, at)
      == (tree.free_seats() > 0 and result.youngest <= child.age <= result.oldest)
  }

  household = tree.households[at]
  if household.children.size >= most_children { return no_age }
  var ages = any_age
  for id in household.parents {
    ages = ages.from(tree.people[id].age - widest_gap).up_to(tree.people[id].age - generation_gap)
  }

  for id in household.children {
    ages = ages.from(tree.people[id].age - peer_span).up_to(tree.people[id].age + peer_span)
  }

  ages
}

// The ages at which the household would take in a parent, if there's a seat.
fn ages_for_parent(tree: Family, at: Size) -> Ages {
  require at < tree.households.size
  claim every parent: Person {
    tree.has_room_for_parent(parent, at)
      == (tree.free_seats() > 0 and result.youngest <= parent.age <= result.oldest)
  }

  household = tree.households[at]
  if household.parents.size == 2 { return no_age }
  var ages = any_age
  for id in household.parents {
    age = tree.people[id].age
    if age < marrying_age { return no_age }
    ages = ages.from(max(marrying_age, age - peer_span)).up_to(age + peer_span)
  }

  for id in household.children {
    ages = ages.from(tree.people[id].age + generation_gap).up_to(tree.people[id].age + widest_gap)
  }

  ages
}
