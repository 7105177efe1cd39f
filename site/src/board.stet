// The draft, and the choices that make up a pick: the card, who goes, and where it's attached.
import widgets/dialog
import ./session
import ./cards { Card, Move, Spot }
import ./draft { Game, human, turns }
import ./family { Id }
import ./goals { Goal }
import ./hand { Hand }
import ./plan { Mark, Plan }
import ./prompt { Notice, Prompt }
import ./record { Record }
import ./standing { GoalStrip, Standing }
import ./trees { Trees }
import ./wording { summary }

// What the player has chosen so far in a pick.
data Choices {
  card: Card,

  // They only count in the game as it stood when the card was picked up, since another tab may
  // play.
  made_in: Record?,

  // Those who will go home if the card is played, as in a Move.
  leaving: List<Id> = [],

  // This is set while the player is asked which of this person's marriages a child comes from.
  twice_married: Id? = none,
}

pub view Board(game: Game) {
  var choices: Choices? = none
  var shown: Int = human
  var pointed: Id? = none

  live player = game.players[human]
  live held = if @choices is some(it) and it.made_in == session.record {
    some(it.card)
  } else {
    none
  }

  live leaving = @choices?.leaving else List<Id>()
  live plan = @held.map(card => Plan(@player, card, game.edition, @leaving))
  live starred = @plan?.starred else List<Goal>()

  // A card can't be played on a rival's tree, so turning to a tree puts the card down.
  fn show(at: Int) {
    @choices = none
    @shown = at
    @pointed = none
  }

  fn put_down() { show(human) }

  fn press_card(card: Card) {
    was_held = card == @held
    put_down()
    if not was_held { @choices = Choices { card, made_in: session.record } }
  }

  fn set_leaving(ids: [Id]) {
    @choices = @choices.map(it => Choices { ..it, leaving: ids, twice_married: none })
    @pointed = none
  }

  fn ask_which_marriage(of: Id?) {
    if edit @choices is some(it) { it.twice_married = of }
  }

  fn choose(person: Id) {
    current = @plan else return
    @pointed = person
    id = current.id_of(person) else return
    match current.through(id) {
      [] => {}
      _ if current.needs_room() => set_leaving(@leaving + [id])
      [only] => play(only.spot)
      else => ask_which_marriage(id)
    }
  }

  fn keep_last() {
    set_leaving(@leaving[..@leaving.size - 1])
    Window.focus("album")
  }

  fn play(spot: Spot?) {
    card = @player.pack.find(@held else return) else return
    move = if spot is none { Move { card } } else { Move { card, spot, leaving: @leaving } }
    put_down()
    session.make_move(move)
    if game.turn + 1 < turns { Window.focus("hand") }
  }

  fn take_back() {
    put_down()
    session.take_back()
    Window.focus("hand")
  }

  // An Escape that's held after it has closed a question doesn't put the card down too.
  <div class="board" on.keydown.escape={if not event.repeat { put_down() }}>
    <div class="pack">
      <Hand player={@player} edition={game.edition} held={@held} on.hold={press_card(value)}/>
    </div>
    <div id="album" class="album paper" tabindex="-1">
      <Trees
        game={game}
        shown={@shown}
        marks={@plan?.marks() else List<Mark>()}
        asks_who_goes={@plan?.needs_room() else false}
        on.show={show(value)}
        on.choose={choose(value)}
        on.point={@pointed = value}
      />
      <Notice plan={@plan}/>
      <Prompt
        game={game}
        plan={@plan}
        pointed={@pointed}
        on.keep={keep_last()}
        on.take_back={take_back()}
        on.discard={play(none)}
      />
    </div>
    <div class="aims"><GoalStrip goals={@player.score().goals} starred={@starred}/></div>
    if @plan is some(current) and @choices?.twice_married is some(id) {
      <WhichMarriage
        plan={current}
        anchor={id}
        on.answer={if value is none { ask_which_marriage(none) } else { play(value) }}
      />
    }
  </div>
  <Standing game={game} starred={@starred}/>
}

view WhichMarriage(plan: Plan, anchor: Id, on.answer: Spot?) {
  tree = plan.room.rest

  <dialog.Dialog
    class="stack marriages"
    aria-label="From which marriage?"
    on.close={on.answer(none)}
  >
    <h2>"From which marriage?"</h2>
    for option in plan.through(anchor) key option.spot.marriage {
      partner = tree.partners_of(anchor)[option.spot.marriage]
      couple = "{tree.people[anchor].name} and {tree.people[partner].name}"
      <button class="couple" aria-label={couple} on.click={on.answer(option.spot)}>
        <strong>{couple}</strong>
        <span>"Your {summary(plan, option)}"</span>
      </button>
    }
    <button class="ghost" on.click={on.answer(none)}>"Cancel"</button>
  </dialog.Dialog>
}
