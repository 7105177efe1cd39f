// The draft: the tree, the pack, the line between them that says what to do, and the column beside.
import widgets/dialog
import widgets/tabs
import ./session
import ./advice { Offer, goals_to_advance, last_pick_news, names_on, offers, outlook }
import ./cards { Card, Move, Spot }
import ./chart { Chart, Mark }
import ./draft { Game, human, turns }
import ./family { Family, Id }
import ./goals { Goal }
import ./hand { Hand }
import ./lens { Lens }
import ./record { Record }
import ./standing { GoalStrip, Standing }

pub view Board(game: Game) {
  var shown: Int = human

  // A card is only held in the game as it stood when it was picked up, since another tab may play.
  var picked: Card? = none
  var picked_in: Record? = none
  var pointed: Id? = none

  // This is set while the player is asked which of this person's marriages a child comes from.
  var twice_married: Id? = none

  live player = game.players[human]
  live held = if @picked_in == session.record { @picked } else { none }
  live options = @held.map(card => offers(@player, card, game.edition)) else List<Offer>()
  live marks = if @held is none { List<Mark>() } else { marks_for(@player.tree, @options) }
  live starred = @held.map(card => goals_to_advance(@player, card, game.edition)) else List<Goal>()

  fn hold(card: Card?) {
    @picked = if card == @held { none } else { card }
    @picked_in = session.record
    @shown = human
    @pointed = none
    @twice_married = none
  }

  // A card can't be played on a rival's tree, so looking at one puts the card down.
  fn show(at: Int) {
    hold(none)
    @shown = at
  }

  fn play(spot: Spot?) {
    card = @player.pack.find(@held else return) else return
    hold(none)
    session.make_move(Move { card, spot })
    if game.turn + 1 < turns { Window.focus("hand") }
  }

  fn take_back() {
    show(human)
    session.take_back()
    Window.focus("hand")
  }

  fn choose(id: Id) {
    match @options.filter(it => it.spot.anchor == id) {
      [] => @pointed = id
      [only] => play(only.spot)
      else => @twice_married = id
    }
  }

  <div class="board" on.keydown.escape={hold(none)}>
    <div class="pack">
      <Hand player={@player} edition={game.edition} held={@held} on.hold={hold(value)}/>
    </div>
    <div class="album paper">
      <tabs.Tabs
        id="trees"
        aria-label="Family trees"
        items={[0, 1, 2]}
        selected={@shown}
        on.select={show(value)}
      >
        view label(at) { {family_title(game, at)} }
      </tabs.Tabs>
      <tabs.Panel id="trees" class="tree">
        <Lens key={@shown}>
          <Chart
            tree={game.players[@shown].tree}
            title={family_title(game, @shown)}
            own_label={own_label(@shown)}
            marks={@marks}
            on.choose={choose(value)}
            on.point={@pointed = value}
          />
        </Lens>
      </tabs.Panel>
      <div class="prompt">
        <p role="status">{prompt(game, @held, @options, @pointed)}</p>
        if @player.tree.free_seats() == 0 {
          <button class="small primary" on.click={session.sit_out()}>"Take the photo"</button>
        }
        <button class="small ghost" disabled={not session.can_take_back} on.click={take_back()}>
          "Take back"
        </button>
        <button class="small" disabled={@held is none} on.click={play(none)}>"Discard"</button>
      </div>
    </div>
    <div class="aims"><GoalStrip goals={@player.score().goals} starred={@starred}/></div>
    if @held is not none and @twice_married is some(id) {
      <WhichMarriage
        tree={@player.tree}
        options={@options.filter(it => it.spot.anchor == id)}
        on.answer={if value is none { @twice_married = none } else { play(value) }}
      />
    }
  </div>
  <Standing game={game} starred={@starred}/>
}

pub fn family_title(game: Game, at: Int) -> Text {
  if at == human { "Your family" } else { "{game.players[at].name()}'s family" }
}

pub fn own_label(at: Int) -> Str {
  if at == human { "you" } else { "your rival" }
}

fn marks_for(tree: Family, options: [Offer]) -> List<Mark> {
  List.filled_by(tree.people.size, id => {
    here = options.filter(it => it.spot.anchor == id)
    gain = here.map(it => it.gain).max() else return Mark.closed
    Mark.open(gain, here.any(it => not it.advances.is_empty()))
  })
}

fn prompt(game: Game, held: Card?, options: [Offer], pointed: Id?) -> Text {
  player = game.players[human]
  card = held else {
    news = last_pick_news(player) else return "Pick one card to keep. The rest are passed on."
    if player.tree.free_seats() == 0 { return "{news} Every seat is taken." }
    return "{news} Pick a card from this pack."
  }

  if pointed is some(id) and id < player.tree.people.size {
    return outlook(player.tree, card, options, id)
  }

  if options.is_empty() {
    return "There's no place for {names_on(card)}. Choose anyone to see why, or discard."
  }

  verb = if card.twin is none { "is" } else { "are" }
  "Whose {card.title()} {verb} {names_on(card)}? Choose someone with a green ring."
}

view WhichMarriage(tree: Family, options: [Offer], on.answer: Spot?) {
  <dialog.Dialog
    class="stack marriages"
    aria-label="From which marriage?"
    on.close={on.answer(none)}
  >
    <h2>"From which marriage?"</h2>
    for option in options key option.spot.marriage {
      anchor = option.spot.anchor
      partner = tree.partners_of(anchor)[option.spot.marriage]
      couple = "{tree.people[anchor].name} and {tree.people[partner].name}"
      <button class="couple" aria-label={couple} on.click={on.answer(option.spot)}>
        <strong>{couple}</strong>
        <span>"Your {option.summary()}"</span>
      </button>
    }
    <button class="ghost" on.click={on.answer(none)}>"Cancel"</button>
  </dialog.Dialog>
}
