// The draft: the tree, the pack, the line between them that says what to do, and the column beside.
import widgets/dialog
import ./cards { Card, Move, Spot }
import ./draft { Game, human, turns }
import ./ending { TakePhoto }
import ./family { Id }
import ./goals { Goal }
import ./hand { Hand }
import ./plan { Mark, Plan }
import ./record { Record }
import ./session
import ./standing { GoalStrip, Standing }
import ./trees { Trees }
import ./wording { invitation, outlook, question, summary }

pub view Board(game: Game) {
  var shown: Int = human

  // A card is only held in the game as it stood when it was picked up, since another tab may play.
  var picked: Card? = none
  var picked_in: Record? = none
  var pointed: Id? = none

  // Those who will go home if the card is played, as in a Move.
  var leaving: List<Id> = []

  // This is set while the player is asked which of this person's marriages a child comes from.
  var twice_married: Id? = none

  live player = game.players[human]
  live held = if @picked_in == session.record { @picked } else { none }
  live pick = @held.map(card => Plan(@player, card, game.edition, @leaving))
  live starred = @pick?.starred else List<Goal>()
  live asks_who_goes = @pick?.needs_room() else false
  live warnings = @pick.map(wording.warnings) else List<Text>()
  live possible_prompts = @pick.map(prompts) else List<Text>()

  fn hold(card: Card?) {
    @picked = if card == @held { none } else { card }
    @picked_in = session.record
    @shown = human
    let_go([])
  }

  fn let_go(ids: [Id]) {
    @leaving = ids
    @pointed = none
    @twice_married = none
  }

  fn keep_last() {
    let_go(@leaving[..@leaving.size - 1])
    Window.focus("album")
  }

  // A card can't be played on a rival's tree, so looking at one puts the card down.
  fn show(at: Int) {
    hold(none)
    @shown = at
  }

  fn play(spot: Spot?) {
    card = @player.pack.find(@held else return) else return
    move = if spot is none { Move { card } } else { Move { card, spot, leaving: @leaving } }
    hold(none)
    session.make_move(move)
    if game.turn + 1 < turns { Window.focus("hand") }
  }

  fn take_back() {
    show(human)
    session.take_back()
    Window.focus("hand")
  }

  fn choose(person: Id) {
    current = @pick else return
    @pointed = person
    id = current.id_of(person) else return
    match current.through(id) {
      [] => {}
      _ if current.needs_room() => let_go(@leaving + [id])
      [only] => play(only.spot)
      else => @twice_married = id
    }
  }

  // An Escape that's held after it has closed a question doesn't put the card down too.
  <div class="board" on.keydown.escape={if not event.repeat { hold(none) }}>
    <div class="pack">
      <Hand player={@player} edition={game.edition} held={@held} on.hold={hold(value)}/>
    </div>
    <div id="album" class="album paper" tabindex="-1">
      <Trees
        game={game}
        shown={@shown}
        marks={@pick?.marks() else List<Mark>()}
        asks_who_goes={@asks_who_goes}
        on.show={show(value)}
        on.choose={choose(value)}
        on.point={@pointed = value}
      />
      <div aria-live="polite">
        if @pick is some(current) and wording.step(current) is some(step) {
          <div class="notice" class.warns={not @warnings.is_empty()}>
            <strong class="step" class.who-goes={@asks_who_goes}>{step}</strong>
            if not @warnings.is_empty() { <p class="at-stake">{@warnings.join(" ")}</p> }
          </div>
        }
      </div>
      <div class="prompt">
        // There's room for whatever could be said, so that pointing at someone moves nobody.
        <div class="words">
          <p role="status">{prompt(game, @pick, @pointed)}</p>
          for at, words in @possible_prompts key at { <span>{words}</span> }
        </div>
        if @pick?.room.gone.last() is some(last) {
          <button class="small keep" on.click={keep_last()}>"Keep {last.name}"</button>
        }
        if @player.tree.free_seats() == 0 {
          <TakePhoto picks_left={turns - game.turn}/>
        }
        <button class="small ghost" disabled={not session.can_take_back} on.click={take_back()}>
          "Take back"
        </button>
        <button class="small" disabled={@held is none} on.click={play(none)}>"Discard"</button>
      </div>
    </div>
    <div class="aims"><GoalStrip goals={@player.score().goals} starred={@starred}/></div>
    if @pick is some(current) and @twice_married is some(id) {
      <WhichMarriage
        plan={current}
        anchor={id}
        on.answer={if value is none { @twice_married = none } else { play(value) }}
      />
    }
  </div>
  <Standing game={game} starred={@starred}/>
}

fn prompt(game: Game, pick: Plan?, pointed: Id?) -> Text {
  current = pick else return invitation(game)
  if pointed is some(id) and id < current.people_shown() {
    outlook(current, id)
  } else {
    question(current)
  }
}

// The question, and what would be said of each person.
fn prompts(plan: Plan) -> List<Text> {
  [question(plan)] + List.filled_by(plan.people_shown(), shown => outlook(plan, shown))
}

view WhichMarriage(plan: Plan, anchor: Id, on.answer: Spot?) {
  tree = plan.room.rest

  <dialog.Dialog
    class="stack marriages"
    aria-label="From which marriage?"
    on.close={on.answer(none)}
  >
    <h2>"From which marriage?"</h2>
    for option in plan.through(anchor) key option.spot.marriage {
      partner = tree.partners_of(anchor)[option.spot.marriage]
      couple = "{tree.people[anchor].name} and {tree.people[partner].name}"
      <button class="couple" aria-label={couple} on.click={on.answer(option.spot)}>
        <strong>{couple}</strong>
        <span>"Your {summary(plan, option)}"</span>
      </button>
    }
    <button class="ghost" on.click={on.answer(none)}>"Cancel"</button>
  </dialog.Dialog>
}
