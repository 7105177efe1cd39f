import ./cards { Spot }
import ./helpers { woman }
import ./room { seatings }

fn new_game(deal: Int, age: PlayerAge = usual_age) -> Game { Game(deal, woman("Ada", age)) }

// Makes some legal move, chosen by a generated number.
fn any_move(player: Player, choice: u8) -> Move {
  card = Int(choice) % player.pack.size
  options = seatings(player.tree, player.pack[card], latest)
  chosen = options.get(Int(choice) / 8 % (options.size + 1)) else return Move { card }
  Move { card, spot: chosen.spot, leaving: chosen.leaving }
}

test "everyone starts with their parents, a pack and three goals of their own" (deal: u32) {
  game = new_game(deal)
  for player in game.players {
    expect player.tree.people.map(it => Int(it.age)) == [27, 49, 51]
  }

  expect game.players.all(player => player.pack.size == 6)
  expect Set.of(game.players.flat_map(player => player.goals)).size == 9
}

fn ages_of(player: Player) -> List<Int> { player.tree.people.map(it => Int(it.age)) }

test "your parents are 49 and 51 until you're too old for that, and then age with you" {
  expect [8, 31, 32, 60].map(age => ages_of(new_game(7, age: age).players[human]))
    == [[8, 49, 51], [31, 49, 51], [32, 50, 52], [60, 78, 80]]
}

test "at every age you start with both parents and no points, and the rivals are 27" {
  age = each(8..=60)
  game = new_game(age, age: age)
  player = game.players[human]
  expect ages_of(player)[you] == age and player.tree.parents_of(you) == [1, 2]
  expect score(player.tree, Goal.all).total() == 0
  expect game.players[1..].map(ages_of) == [[27, 49, 51], [27, 49, 51]]
}

test "you keep your age all game, and it changes no pack, no goal and no rival" (
  deal: u32,
  age: PlayerAge,
  choices: [u8; 15],
) {
  set_time_limit(120s)
  var game = new_game(deal, age: age), usual = new_game(deal)
  for choice in choices {
    (player, usual_player) = (game.players[human], usual.players[human])
    expect player.pack == usual_player.pack and player.goals == usual_player.goals
    move = any_move(player, choice)
    game.play(move)
    usual.play(Move { card: move.card })
    expect game.players[human].tree.people[you] == woman("Ada", age)
    expect game.players[1..] == usual.players[1..]
  }
}

test "packs go left in the first and third rounds, and right in the second" {
  var game = new_game(7)
  for turn in 0..turns {
    passed = copy game.players[human].pack[1..]
    game.play(Move { card: 0 })
    if turn % 5 < 4 { expect game.players[[1, 2, 1][turn / 5]].pack == passed }
  }

  expect game.is_over() and game.players.all(player => player.pack.size == 1)
  expect game.play(Move { card: 0 }) fails :game_over
}

test "a move with no such card or spot is refused" {
  var game = new_game(7)
  expect game.play(Move { card: 6 }) fails :no_such_card
  expect game.play(Move { card: 0, spot: Spot { anchor: 9 } }) fails :no_such_spot
  expect game == new_game(7)
}

fn first_play(game: Game) -> Move {
  player = game.players[human]
  for card in 0..player.pack.size {
    first = seatings(player.tree, player.pack[card], :fourth).first() else continue
    return Move { card, spot: first.spot, leaving: first.leaving }
  }

  Move { card: 0 }
}

fn until_room_is_needed(edition: Edition) -> Game {
  var game = Game(3, woman("Ada", usual_age), edition: edition)
  while first_play(game).leaving.is_empty() { game.play(first_play(game)) }
  game
}

test "a card that lacks a seat is played by sending one person home, and in no other way" {
  var game = until_room_is_needed(:fourth)
  (before, move) = (copy game, first_play(game))
  expect game.play(Move { ..move, leaving: [] }) fails :wrong_number
  expect game.play(Move { ..move, leaving: move.leaving + [14] }) fails :wrong_number
  expect game.play(Move { ..move, spot: none }) fails :wrong_number
  expect game.play(Move { ..move, leaving: [1] }) fails :founder
  expect game.play(Move { ..move, leaving: [16] }) fails :no_such_person
  expect game == before
  game.play(move)
  expect game.players[human].sent_home == [before.players[human].tree.people[move.leaving[0]]]
  expect game.players[human].tree.people.size == 16
}

test "nobody goes home in a game of an earlier edition" {
  var game = until_room_is_needed(each(Edition.first, Edition.second, Edition.third))
  move = first_play(game)
  expect game.play(move) fails :wrong_number
}

test "no card is picked twice, and only those that were seated join" (
  deal: u32,
  choices: [u8; 15],
) {
  set_time_limit(120s)
  var game = new_game(deal)
  var picked = Set<Text>()
  for choice in choices {
    before = copy game.players
    game.play(any_move(game.players[human], choice))
    for at, player in game.players {
      pick = player.last_pick else panic("everyone has picked")
      expect before[at].pack.has(pick.card)
      picked.add(pick.card.guest.name)
      joined = if pick.is_seated { pick.card.guests() } else { [] }
      expect player.tree.people
        == before[at].tree.people.filter(it => not pick.sent_home.has(it)) + joined
      expect pick.sent_home.is_empty() or player.tree.people.size == 16
      expect player.sent_home == before[at].sent_home + pick.sent_home
      expect player.goals == before[at].goals
    }
  }

  expect picked.size == 45
}

fn discarding_all(deal: Int) -> Game {
  var game = Game(deal, woman("Ada", usual_age), edition: :third)
  while not game.is_over() { game.play(Move { card: 0 }) }
  game
}

test "the highest total wins, and a tie is shared" {
  expect new_game(7).winners() == [0, 1, 2]

  tied = discarding_all(7)
  expect tied.players.map(player => player.score().total()) == [0, 44, 44]
  expect tied.winners() == [1, 2]

  won = discarding_all(3)
  totals = won.players.map(player => player.score().total())
  expect totals[0] == 0 and totals[1] != totals[2]
  expect won.winners() == [if totals[1] > totals[2] { 1 } else { 2 }]
}
