// Making room: playing a card that lacks seats, by sending people home first.
import ./cards { Card, Move, Spot, attach, fits, placements }
import ./edition { Edition }
import ./family { Family, Id, Person, you }

pub type NoRoom = wrong_number | no_such_person

// How many people go home if the card is played.
pub fn due_to_go(tree: Family, card: Card, edition: Edition) -> Int {
  spec lacking = tree.people.size + (if card.twin is none { 1 } else { 2 }) - 16
  claim result == if lacking <= 0 or edition is :first | :second | :third { 0 } else { lacking }

  if edition.can_make_room() { max(card.guests().size - tree.free_seats(), 0) } else { 0 }
}

// A family once some people have gone. `leaving` is as in a Move, and `gone` has the same people.
pub data Room { rest: Family, leaving: List<Id> = [], gone: List<Person> = [] }

// They leave one at a time. It fails with a NoRoom or a family.MustStay.
pub fn make_room(tree: Family, leaving: [Id]) -> Room {
  claim never panics
  claim terminates
  claim if succeeds {
    result.leaving == leaving and result.gone.size == leaving.size
  }

  claim if succeeds { result.rest.people.size == tree.people.size - leaving.size }
  claim if succeeds { result.rest.people[you] == tree.people[you] }

  // Just these people go, and each has to be free to when their turn comes.
  claim if leaving.size == 0 { succeeds and result.rest == tree }
  claim if leaving is [only] {
    succeeds == tree.may_go(only)
      and if succeeds {
        result.rest == tree.without(only) and result.gone == [tree.people[only]]
      }
  }

  claim if leaving is [first, second] {
    if tree.may_go(first) {
      between = tree.without(first)
      succeeds == between.may_go(second)
        and if succeeds {
          result.rest == between.without(second)
            and result.gone == [tree.people[first], between.people[second]]
        }
    } else {
      fails
    }
  }

  match leaving {
    [] => Room { rest: tree }
    [only] => Room { rest: tree }.without(only)
    [first, second] => Room { rest: tree }.without(first).without(second)
    else => fail NoRoom.wrong_number
  }
}

fn Room.without(self, id: Id) -> Room {
  person = @rest.people.get(id) else fail NoRoom.no_such_person
  Room { rest: @rest.without(id), leaving: @leaving + [id], gone: @gone + [person] }
}

// Exactly when the rules let a card be played, with these people going home.
pub spec fn can_play(
  tree: Family,
  card: Card,
  leaving: [Id],
  spot: Spot,
  edition: Edition,
) -> Bool {
  leaving.size == due_to_go(tree, card, edition)
    and make_room(tree, leaving) returns room
    and fits(room.rest, card, spot)
}

// Any card of the pack may be played where it can be, or discarded, and then nobody goes home.
pub spec fn is_legal(tree: Family, pack: [Card], move: Move, edition: Edition) -> Bool {
  move.card < pack.size and match move.spot {
    none => move.leaving.size == 0
    some(spot) => can_play(tree, pack[move.card], move.leaving, spot, edition)
  }
}

// A whole way to play a card: who goes home, if anyone has to, and then its Placement among those
// who stay. The player's offers and the rivals' moves are made from these.
pub data Seating { leaving: List<Id>, spot: Spot, grown: Family }

pub spec fn Seating.is_true_of(self, tree: Family, card: Card, edition: Edition) -> Bool {
  @leaving.size == due_to_go(tree, card, edition)
    and make_room(tree, @leaving) returns room
    and attach(room.rest, card, @spot) returns grown
    and grown == @grown
}

// Every way in which the card can be played, whoever has to go.
pub fn seatings(tree: Family, card: Card, edition: Edition) -> List<Seating> {
  claim every it in result { it.is_true_of(tree, card, edition) }
  claim every leaving: List<Id> {
    every spot: Spot {
      if can_play(tree, card, leaving, spot, edition) {
        any it in result { it.leaving == leaving and it.spot == spot }
      }
    }
  }

  // Nobody is sent home for a seat that's then left empty.
  claim every it in result { it.leaving.size == 0 or it.grown.people.size == 16 }

  rooms(tree, due_to_go(tree, card, edition)).flat_map(room => room.seatings(card))
}

fn Room.seatings(self, card: Card) -> List<Seating> {
  claim every it in result {
    it.leaving == @leaving and attach(@rest, card, it.spot) returns grown and grown == it.grown
  }

  claim every spot: Spot {
    if fits(@rest, card, spot) {
      any it in result { it.spot == spot }
    }
  }

  placements(@rest, card).map(it => Seating { leaving: @leaving, spot: it.spot, grown: it.grown })
}

// Every way in which `count` people can go.
fn rooms(tree: Family, count: Int) -> List<Room> {
  require 0 <= count <= 2
  claim every it in result { it.leaving.size == count and it.is_made_from(tree) }
  claim every leaving: List<Id> {
    if leaving.size == count and make_room(tree, leaving) returns _ {
      any it in result { it.leaving == leaving }
    }
  }

  whole = Room { rest: tree }
  if count == 0 { return [whole] }
  singles = whole.with_one_fewer()
  if count == 1 { return singles }
  pairs = singles.flat_map(room => room.with_one_fewer())
  prove every leaving: List<Id> {
    if leaving.size == 2 and make_room(tree, leaving) returns _ {
      any it in pairs { it.leaving == leaving }
    }
  } by {
    prove whole.without(leaving[0]) returns one
      and singles.has(one)
      and one.without(leaving[1]) returns two
      and pairs.has(two)
      and two.leaving == leaving
  }

  pairs
}

spec fn Room.is_made_from(self, tree: Family) -> Bool {
  make_room(tree, @leaving) returns room and room == self
}

fn Room.with_one_fewer(self) -> List<Room> {
  claim every it in result {
    any id in 0..@rest.people.size { @without(id) returns room and room == it }
  }

  claim every id: Id {
    if @without(id) returns room { result.has(room) }
  }

  var found = List<Room>()
  for id in 0..@rest.people.size {
    invariant every earlier in 0..id {
      if @without(earlier) returns made { found.has(made) }
    }

    smaller = @without(id) catch _ { continue }
    found.push(smaller)
  }

  found
}
