import ./chart { Chart }
import ./draft { Game, founders_age, human }
import ./family { Person }

var game = Game(1, Person { name: "Ada", sex: :female, age: founders_age })

view Page() {
  <main class="light paper">
    <Chart tree={@game.players[human].tree} title="Your family tree"/>
  </main>
}
