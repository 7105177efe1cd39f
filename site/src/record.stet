// A game as it's saved: how it began, and the player's moves. The rest is worked out again by
// replaying those, so a damaged record can't produce a tree that breaks the rules.
import json { Json }
import ./cards { Move }
import ./draft { Game, PlayerAge, turns }
import ./edition { Edition }
import ./family { Person, Sex }

pub type Deal = Int where 1 <= it <= 999_999

pub const longest_name = 14

pub data Record {
  deal: Deal,
  name: Text,
  sex: Sex,
  style: u32,
  moves: List<Move> = [],
  can_take_back: Bool = false,

  // A game that was saved without this is from the first edition.
  edition: Edition = :first,

  // Everyone was 27 until they could give an age.
  age: PlayerAge = 27,
}

pub Record is Json

// Returns none if the record has a move that the rules refuse.
pub fn Record.replay(self) -> Game? {
  claim if result is some(game) { game.players[0].tree.people[0].age == @age }

  founder = Person { name: @name, sex: @sex, age: @age, style: @style }
  after_moves(Game(@deal, founder, edition: @edition), @moves)
}

// A record, and the game that it replays to.
pub data Checkpoint { record: Record, game: Game }

// The same as `replay`. Rivals weigh hundreds of ways to make room, so if this record goes on from
// the checkpoint's, only the later turns are played.
pub fn Record.replay_from(self, checkpoint: Checkpoint?) -> Game? {
  known = checkpoint else return @replay()
  done = known.record.moves.size
  is_continued = done <= @moves.size
    and known.record
      == Record { ..self, moves: @moves[..done], can_take_back: known.record.can_take_back }
  if is_continued { after_moves(known.game, @moves[done..]) } else { @replay() }
}

fn after_moves(take start: Game, moves: [Move]) -> Game? {
  claim if result is some(game) {
    game.players[0].tree.people[0] == start.players[0].tree.people[0]
  }

  var game = start
  for move in moves {
    game.play(move) catch _ { return none }
  }

  game
}

pub fn Record.add(edit self, move: Move) {
  @moves.push(move)
  @can_take_back = true
}

// Only the latest pick can be taken back, as the remedy for a slip of the finger.
pub fn Record.take_back(edit self) {
  if @can_take_back { @moves.pop() }
  @can_take_back = false
}

// Discards a card on each turn that's left, while the rivals play on.
pub fn Record.sit_out(edit self) {
  while @moves.size < turns { @add(Move { card: 0 }) }
}

test "a record with an impossible move isn't replayed" {
  record = Record { deal: 3, name: "Ada", sex: :female, style: 0, moves: [Move { card: 5 }] }
  expect record.replay()?.turn == 1
  expect Record { ..record, moves: [Move { card: 5 }, Move { card: 5 }] }.replay() is none
  expect Record { ..record, moves: List.filled(16, Move { card: 0 }) }.replay() is none
}
