import ./cards { Move }
import ./helpers { woman }

test "a tie names everyone who shares it" {
  var game = Game(7, woman("Ada", 27), edition: :third)
  expect verdict(game) == "Everyone ties with 0 points!"
  while not game.is_over() { game.play(Move { card: 0 }) }
  expect verdict(game)
    == "{game.players[1].name()} and {game.players[2].name()} tie with 44 points!"
}
