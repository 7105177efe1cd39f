// The cards, and what it means to attach one to somebody in a family.
import json { Json }
import ./family { Family, Id, Person }

// How the people on a card are related to the "somebody" that it's attached to.
pub type Role = parent | child | sibling | spouse | second_spouse

// Twins only come as somebody's children, and are the same age.
pub data Card { role: Role, guest: Person, twin: Person? = none }
  where twin is none or (role == :child and twin?.age == guest.age)

// Where a card goes. A child of someone who has married twice could come from either marriage, and
// `marriage` is 0 for the first and 1 for the second. For any other card it's 0.
pub data Spot { anchor: Id, marriage: Size = 0 }
pub Spot is Json

// One pick from a pack, by the card's position. With no spot, the card is discarded. `leaving` has
// those who go home first, in order. Each of their ids, and the spot's, is in the family as it
// stands once those before have gone.
pub data Move { card: Size, spot: Spot? = none, leaving: List<Id> = [] }
pub Move is Json

// Why a card doesn't suit the person that it was offered to, whatever their ages are.
pub type Mismatch =
  | no_such_spot
  | has_that_parent
  | already_married
  | not_married_yet
  | married_twice

pub fn Card.guests(self) -> List<Person> {
  if @twin is some(twin) { [@guest, twin] } else { [@guest] }
}

// The words that follow "somebody's".
pub fn Card.title(self) -> Str {
  if @twin is not none { "twins" } else { role_title(@role, @guest.sex) }
}

table role_title(role: Role, sex: family.Sex) -> Str {
  :parent        | :female => "mother"
  :parent        | :male   => "father"
  :child         | :female => "daughter"
  :child         | :male   => "son"
  :sibling       | :female => "sister"
  :sibling       | :male   => "brother"
  :spouse        | :female => "wife"
  :spouse        | :male   => "husband"
  :second_spouse | :female => "second wife"
  :second_spouse | :male   => "second husband"
}

spec fn has_role(tree: Family, id: Id, role: Role, anchor: Id) -> Bool {
  match role {
    :parent => tree.is_parent(id, anchor)
    :child => tree.is_parent(anchor, id)
    :sibling => tree.are_full_siblings(id, anchor)
    :spouse | :second_spouse => tree.are_partners(id, anchor)
  }
}

// The position of the household that a card joins. A second spouse starts a new one instead.
spec fn household_for(tree: Family, role: Role, spot: Spot) -> Size {
  match role {
    :parent | :sibling => tree.home_of(spot.anchor)
    else => tree.headed_by(spot.anchor)[spot.marriage]
  }
}

// Exactly when the rules let a card be played.
pub spec fn fits(tree: Family, card: Card, spot: Spot) -> Bool {
  (anchor, guest) = (spot.anchor, card.guest)
  if anchor >= tree.people.size or spot.marriage > 1 { return false }
  if spot.marriage == 1 and not (card.role == :child and tree.has_married_twice(anchor)) {
    return false
  }

  at = household_for(tree, card.role, spot)
  match card.role {
    :child | :sibling => tree.has_room_for_child(guest, at)
      and (card.twin is none or (tree.people.size <= 14 and tree.households[at].children.size <= 2))
    :parent => tree.has_room_for_parent(guest, at) and every id, person in tree.people {
      not (tree.is_parent(id, anchor) and person.sex == guest.sex)
    }
    :spouse => not tree.is_married(anchor) and tree.has_room_for_parent(guest, at)
    :second_spouse => tree.is_married(anchor)
      and not tree.has_married_twice(anchor)
      and tree.has_room_for_second_spouse(guest, anchor)
  }
}

// Whether `grown` is `tree` with the card's people in their household. Nobody else joins, leaves or
// changes, every old tie stays, and the only new ones are within that household.
pub spec fn is_attached(tree: Family, card: Card, spot: Spot, grown: Family) -> Bool {
  first = tree.people.size
  household = tree.households[household_for(tree, card.role, spot)]
  grown.people == tree.people + card.guests() and match card.role {
    :child | :sibling => if card.twin is none {
      grown.adds_ties(tree, household.parents, household.children + [first])
    } else {
      grown.adds_ties(tree, household.parents, household.children + [first, first + 1])
    }
    :parent | :spouse => grown.adds_ties(tree, household.parents + [first], household.children)
    :second_spouse => grown.adds_ties(tree, [spot.anchor, first], [])
  }
}

// Returns the family with the card's people added to it. It fails with a Mismatch or a
// family.Refusal.
pub fn attach(tree: Family, card: Card, spot: Spot) -> Family {
  claim never panics
  claim terminates
  claim succeeds == fits(tree, card, spot)
  claim if succeeds { is_attached(tree, card, spot, result) }

  // Each of them is what the card says, to somebody who was already pictured.
  claim if succeeds { spot.anchor < tree.people.size }
  claim if succeeds {
    every id in tree.people.size..result.people.size {
      has_role(result, id, card.role, spot.anchor)
    }
  }

  // Those who were already pictured are to each other just what they were.
  claim if succeeds {
    every a in 0..tree.people.size {
      every b in 0..tree.people.size {
        result.is_parent(a, b) == tree.is_parent(a, b)
          and result.are_full_siblings(a, b) == tree.are_full_siblings(a, b)
          and result.are_partners(a, b) == tree.are_partners(a, b)
      }
    }
  }

  if not has_spot(tree, card, spot) { fail Mismatch.no_such_spot }
  (anchor, guest) = (spot.anchor, card.guest)
  var grown = copy tree
  match card.role {
    :child => {
      at = tree.headed_by(anchor)[spot.marriage]
      grown.add_child(guest, at)
      if card.twin is some(twin) { grown.add_child(twin, at) }
    }
    :sibling => grown.add_child(guest, tree.home_of(anchor))
    :parent => {
      if tree.parents_of(anchor).any(id => tree.people[id].sex == guest.sex) {
        fail Mismatch.has_that_parent
      }

      grown.add_parent(guest, tree.home_of(anchor))
    }
    :spouse => {
      if not tree.partners_of(anchor).is_empty() { fail Mismatch.already_married }
      grown.add_parent(guest, tree.headed_by(anchor)[0])
    }
    :second_spouse => {
      marriages = tree.partners_of(anchor).size
      if marriages == 0 { fail Mismatch.not_married_yet }
      if marriages > 1 { fail Mismatch.married_twice }
      grown.remarry(anchor, guest)
    }
  }

  grown
}

fn has_spot(tree: Family, card: Card, spot: Spot) -> Bool {
  spot.anchor < tree.people.size and spot.marriage < ways_to_attach(tree, card, spot.anchor)
}

pub fn ways_to_attach(tree: Family, card: Card, anchor: Id) -> Size {
  require anchor < tree.people.size
  claim result == if card.role == :child and tree.has_married_twice(anchor) { 2 } else { 1 }

  if card.role == :child { tree.headed_by(anchor).size } else { 1 }
}

// A spot where a card fits a family as it stands, and the family that results. Nobody goes home, so
// for the moves that a player has, use room.stet's Seating.
pub data Placement { spot: Spot, grown: Family }

// Every spot where the card fits, in the order that people joined.
pub fn placements(tree: Family, card: Card) -> List<Placement> {
  claim every it in result {
    attach(tree, card, it.spot) returns grown and grown == it.grown
  }

  claim every spot: Spot {
    if fits(tree, card, spot) {
      any it in result { it.spot == spot }
    }
  }

  var found = List<Placement>()
  for anchor in 0..tree.people.size {
    for marriage in 0..ways_to_attach(tree, card, anchor) {
      invariant every spot: Spot {
        is_done = spot.anchor < anchor or (spot.anchor == anchor and spot.marriage < marriage)
        if is_done and fits(tree, card, spot) {
          any it in found { it.spot == spot }
        }
      }

      spot = Spot { anchor, marriage }
      grown = attach(tree, card, spot) catch _ { continue }
      found.push(Placement { spot, grown })
    }
  }

  found
}
