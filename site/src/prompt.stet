// The lines between the tree and the pack, which say what to do. `plan` is the pick that's under
// way, if a card is held.
import ./session
import ./draft { Game, human, turns }
import ./ending { TakePhoto }
import ./family { Id }
import ./plan { Plan }
import ./wording { invitation, outlook, question, step, warnings }

// While room is being made, this names the next choice and any goal that it could lose.
pub view Notice(plan: Plan?) {
  <div aria-live="polite">
    if plan is some(current) and step(current) is some(title) {
      at_stake = warnings(current)
      <div class="notice" class.warns={not at_stake.is_empty()}>
        <strong class="step" class.who-goes={current.needs_room()}>{title}</strong>
        if not at_stake.is_empty() { <p class="at-stake">{at_stake.join(" ")}</p> }
      </div>
    }
  </div>
}

pub view Prompt(game: Game, plan: Plan?, pointed: Id?, on.keep, on.take_back, on.discard) {
  live possible_words = plan.map(all_words) else List<Text>()

  <div class="prompt" class.under-notice={plan is some(current) and step(current) is not none}>
    // There's room for whatever could be said, so that pointing at someone moves nobody.
    <div class="words">
      <p role="status">{current_words(game, plan, pointed)}</p>
      for at, words in @possible_words key at { <span>{words}</span> }
    </div>
    if plan?.room.gone.last() is some(last) {
      <button class="small keep" on.click={on.keep()}>"Keep {last.name}"</button>
    }
    if game.players[human].tree.free_seats() == 0 {
      <TakePhoto picks_left={turns - game.turn}/>
    }
    <button class="small ghost" disabled={not session.can_take_back} on.click={on.take_back()}>
      "Take back"
    </button>
    <button class="small" disabled={plan is none} on.click={on.discard()}>"Discard"</button>
  </div>
}

fn current_words(game: Game, plan: Plan?, pointed: Id?) -> Text {
  current = plan else return invitation(game)
  id = pointed else return question(current)

  // Another tab can take back the person who's pointed at, and the chart doesn't report that.
  if id < current.people_shown() { outlook(current, id) } else { question(current) }
}

// The question, and what would be said of each person.
fn all_words(plan: Plan) -> List<Text> {
  [question(plan)] + List.filled_by(plan.people_shown(), shown => outlook(plan, shown))
}
