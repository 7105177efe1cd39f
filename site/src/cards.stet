// The cards, and what it means to attach one to somebody in a family.
import json { Json }
import ./family { Family, Id, Person }

// How the people on a card are related to the "somebody" that it's attached to.
pub type Role = parent | child | sibling | spouse | second_spouse

pub data Card { role: Role, guest: Person, twin: Person? = none }

// Where a card goes. A child of someone who has married twice could come from either marriage, and
// `marriage` is 0 for the first and 1 for the second. For any other card it's 0.
pub data Spot { anchor: Id, marriage: Size = 0 }
pub Spot is Json

// One pick from a pack, by the card's position. With no spot, the card is discarded.
pub data Move { card: Size, spot: Spot? = none }
pub Move is Json

// Why a card doesn't suit the person that it was offered to, whatever their ages are.
pub type Mismatch =
  | no_such_spot
  | has_that_parent
  | already_married
  | not_married_yet
  | married_twice

pub fn Card.guests(self) -> List<Person> {
  if @twin is some(twin) { [@guest, twin] } else { [@guest] }
}

// The words that follow "somebody's".
pub fn Card.title(self) -> Str {
  if @twin is not none { "twins" } else { role_title(@role, @guest.sex) }
}

table role_title(role: Role, sex: family.Sex) -> Str {
  :parent        | :female => "mother"
  :parent        | :male   => "father"
  :child         | :female => "daughter"
  :child         | :male   => "son"
  :sibling       | :female => "sister"
  :sibling       | :male   => "brother"
  :spouse        | :female => "wife"
  :spouse        | :male   => "husband"
  :second_spouse | :female => "second wife"
  :second_spouse | :male   => "second husband"
}

spec fn has_role(tree: Family, id: Id, role: Role, anchor: Id) -> Bool {
  match role {
    :parent => tree.is_parent(id, anchor)
    :child => tree.is_parent(anchor, id)
    :sibling => tree.are_full_siblings(id, anchor)
    :spouse | :second_spouse => tree.are_partners(id, anchor)
  }
}

// Returns the family with the card's people added to it. It fails with a Mismatch or a
// family.Refusal.
pub fn attach(tree: Family, card: Card, spot: Spot) -> Family {
  // The card's people join, and nobody else joins, leaves or changes.
  claim if succeeds { result.people == tree.people + card.guests() }

  // Each of them is what the card says, to somebody who was already pictured.
  claim if succeeds { spot.anchor < tree.people.size }
  claim if succeeds {
    every id in tree.people.size..result.people.size {
      has_role(result, id, card.role, spot.anchor)
    }
  }

  if not has_spot(tree, card, spot) { fail Mismatch.no_such_spot }
  var grown = copy tree
  add_guest(edit grown, card.role, card.guest, spot)
  if card.twin is some(twin) { add_guest(edit grown, card.role, twin, spot) }
  grown
}

fn has_spot(tree: Family, card: Card, spot: Spot) -> Bool {
  spot.anchor < tree.people.size and spot.marriage < ways_to_attach(tree, card, spot.anchor)
}

pub fn ways_to_attach(tree: Family, card: Card, anchor: Id) -> Size {
  if card.role == :child { tree.headed_by(anchor).size } else { 1 }
}

fn add_guest(edit tree: Family, role: Role, guest: Person, spot: Spot) {
  require spot.anchor < tree.people.size
  claim if succeeds {
    tree.people == old tree.people + [guest] and tree.has_ties_of(old tree)
  }

  claim if succeeds { has_role(tree, old tree.people.size, role, spot.anchor) }

  anchor = spot.anchor
  match role {
    :child => tree.add_child(guest, tree.headed_by(anchor)[spot.marriage])
    :sibling => tree.add_child(guest, tree.home_of(anchor))
    :parent => {
      if tree.parents_of(anchor).any(id => tree.people[id].sex == guest.sex) {
        fail Mismatch.has_that_parent
      }

      tree.add_parent(guest, tree.home_of(anchor))
    }
    :spouse => {
      if not tree.partners_of(anchor).is_empty() { fail Mismatch.already_married }
      tree.add_parent(guest, tree.headed_by(anchor)[0])
    }
    :second_spouse => {
      marriages = tree.partners_of(anchor).size
      if marriages == 0 { fail Mismatch.not_married_yet }
      if marriages > 1 { fail Mismatch.married_twice }
      tree.remarry(anchor, guest)
    }
  }
}

// One way to play a card, with the family that results.
pub data Placement { spot: Spot, grown: Family }

// Every way in which the card can be played, in the order that people joined.
pub fn placements(tree: Family, card: Card) -> List<Placement> {
  var found = List<Placement>()
  for anchor in 0..tree.people.size {
    for marriage in 0..ways_to_attach(tree, card, anchor) {
      spot = Spot { anchor, marriage }
      grown = attach(tree, card, spot) catch _ { continue }
      found.push(Placement { spot, grown })
    }
  }

  found
}
