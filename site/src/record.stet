// A game as it's saved: how it began, and the player's moves. The rest is worked out again by
// replaying those, so a damaged record can't produce a tree that breaks the rules.
import json { Json }
import ./cards { Move }
import ./draft { Game, founders_age }
import ./family { Person, Sex }

pub type Deal = Int where 1 <= it <= 999_999

pub const longest_name = 14

pub data Record { deal: Deal, name: Text, sex: Sex, style: u32, moves: List<Move> = [] }
pub Record is Json

// Returns none if the record has a move that the rules refuse.
pub fn Record.replay(self) -> Game? {
  var game = Game(@deal, Person { name: @name, sex: @sex, age: founders_age, style: @style })
  for move in @moves {
    game.play(move) catch _ { return none }
  }

  game
}

test "a record with an impossible move isn't replayed" {
  record = Record { deal: 3, name: "Ada", sex: :female, style: 0, moves: [Move { card: 5 }] }
  expect record.replay()?.turn == 1
  expect Record { ..record, moves: [Move { card: 5 }, Move { card: 5 }] }.replay() is none
  expect Record { ..record, moves: List.filled(16, Move { card: 0 }) }.replay() is none
}
