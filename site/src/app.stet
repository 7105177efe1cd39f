import ./board { Board }
import ./draft { Game, founders_age }
import ./family { Person }

var game = Game(3, Person { name: "Ada", sex: :female, age: founders_age })

view Page() {
  <main class="light studio" style.display="grid" style.height="100dvh" style.padding="1rem">
    <Board game={@game} on.move={@game.play(value)}/>
  </main>
}
