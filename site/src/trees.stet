// The three families' trees during the draft, one at a time, and whom a press on one chooses.
import widgets/tabs
import ./chart { Chart }
import ./draft { Game }
import ./family { Id }
import ./lens { Lens }
import ./plan { Mark }
import ./wording { family_title, own_label }

// `shown` is the player whose tree is on show. The marks and `on.point` are as in a Chart.
pub view Trees(
  game: Game,
  shown: Int,
  marks: [Mark],
  asks_who_goes: Bool,
  on.show: Int,
  on.choose: Id,
  on.point: Id?,
) {
  // An event reaches the person whom it hits, if anyone, and then the panel, which takes this.
  var hit: Id? = none
  var came_down_on: Id? = none

  // A tap chooses whoever the finger came down on, though a zoom may have moved them since. A click
  // chooses only the person under it.
  fn finish_press(is_tap: Bool) {
    clicked = @hit.take()
    chosen = if is_tap { @came_down_on } else { clicked }
    if chosen is some(id) { on.choose(id) }
  }

  <tabs.Tabs
    id="trees"
    aria-label="Family trees"
    items={[0, 1, 2]}
    selected={shown}
    on.select={on.show(value)}
  >
    view label(at) { {family_title(game, at)} }
  </tabs.Tabs>
  <tabs.Panel
    id="trees"
    class="tree"
    on.pointerdown={@came_down_on = @hit.take()}
    on.click={finish_press(event.touch)}
  >
    <Lens key={shown}>
      <Chart
        tree={game.players[shown].tree}
        title={family_title(game, shown)}
        own_label={own_label(shown)}
        marks={marks}
        asks_who_goes={asks_who_goes}
        on.hit={@hit = value}
        on.key={on.choose(value)}
        on.point={on.point(value)}
      />
    </Lens>
  </tabs.Panel>
}
