import ./board { Board }
import ./draft { Game, founders_age, human, picks_a_round, rounds }
import ./family { Person }
import ./results { Results }
import ./standing { Standing }

var game = Game(3, Person { name: "Ada", sex: :female, age: founders_age })

view Page() {
  <div class="light studio">
    <header class="masthead">
      <h1>"Room in the Family Photo"</h1>
      <p id="turn">{turn_in_words(@game)}</p>
    </header>
    if @game.is_over() {
      <Results game={@game} on.again={@game = Game(3, @game.players[human].tree.people[0])}/>
    } else {
      <main class="draft">
        <Board game={@game} on.move={@game.play(value)}/>
        <Standing game={@game}/>
      </main>
    }
  </div>
}

fn turn_in_words(game: Game) -> Text {
  if game.is_over() { return "Everybody say cheese." }
  next = game.players[game.next_after(human)].name()
  passing = if game.pick() < picks_a_round {
    "Passing to {next}"
  } else {
    "The other card is thrown away"
  }

  "Round {game.round()} of {rounds} · Pick {game.pick()} of {picks_a_round} · {passing}"
}
