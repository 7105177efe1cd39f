import widgets/dialog
import ./board { Board }
import ./draft { Game, human, picks_a_round, rounds }
import ./ending { EndingQuestion }
import ./help { Help }
import ./record { Record }
import ./results { Results }
import ./session
import ./welcome { Welcome }

// A pick is only used up by a move of the player's, or once they've agreed to sit out the rest.
claim before Record.sit_out { dialog.confirm returned true }
claim never uses Record.add except [session.make_move, Record.sit_out]

// The saved game is kept while a new one is being set up, so the player can still go back to it.
var is_setting_up = false

live shown_game = if @is_setting_up { none } else { session.game }

view Page() {
  <div class="light studio">
    <Masthead/>
    match @shown_game {
      none => <Welcome
        last={session.record}
        on.begin={
          session.begin(value)
          @is_setting_up = false
          Window.scroll_to("masthead")
        }
      />
      some(game) if game.is_over() => <Results game={game} on.again={@is_setting_up = true}/>
      some(game) => <main class="draft"><Board game={game}/></main>
    }
    <EndingQuestion/>
  </div>
}

view Masthead() {
  var shows_help = false

  <header id="masthead" class="masthead">
    <h1>"Room in the Family Photo"</h1>
    if @shown_game is some(game) { <p id="turn">{turn_in_words(game)}</p> }
    <div class="menu">
      if @shown_game is not none {
        <span id="deal">"Deal {session.record?.deal else 0}"</span>
        <button class="small" on.click={@is_setting_up = true}>"New game"</button>
      } else if session.game is not none {
        <button class="small" on.click={@is_setting_up = false}>"Back to my game"</button>
      }
      <button class="small" on.click={@shows_help = true}>"How to play"</button>
    </div>
  </header>
  if @shows_help {
    <Help
      can_make_room={@shown_game?.edition.can_make_room() else true}
      on.close={@shows_help = false}
    />
  }
}

fn turn_in_words(game: Game) -> Text {
  if game.is_over() { return "Everybody say cheese." }
  next = game.players[game.next_after(human)].name()
  passing = if game.pick_number() < picks_a_round {
    "Passing to {next}"
  } else {
    "The other card is thrown away"
  }

  "Round {game.round()} of {rounds} · Pick {game.pick_number()} of {picks_a_round} · {passing}"
}
