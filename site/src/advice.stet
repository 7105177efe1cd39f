// Each way in which the player could play a card, and what it would do to their total and goals.
import ./cards { Card, Spot, attach }
import ./draft { Player }
import ./edition { Edition }
import ./family { Family, Id }
import ./goals { Goal, Progress, is_achieved, steps_taken }
import ./room { Seating, can_play, make_room, seatings }
import ./scoring { Score, score, worth }

// `gain` is the net change in the total. `advances` has the goals that this brings closer, as they
// would then stand, and `losses` has those that would no longer be met.
pub data Offer {
  leaving: List<Id>,
  spot: Spot,
  gain: Int,
  advances: List<Progress>,
  losses: List<Goal>,
}

// Whether the offer says just what would change if the player's family became `grown`.
spec fn Offer.describes(self, player: Player, grown: Family) -> Bool {
  @gain == worth(grown, player.goals) - worth(player.tree, player.goals)
    and @has_advances_for(player, grown)
    and @has_losses_for(player, grown)
}

spec fn Offer.has_advances_for(self, player: Player, grown: Family) -> Bool {
  every goal: Goal {
    (any it in @advances { it.goal == goal })
      == (player.goals.has(goal) and steps_taken(goal, grown) > steps_taken(goal, player.tree))
  }
}

spec fn Offer.has_losses_for(self, player: Player, grown: Family) -> Bool {
  every goal: Goal {
    @losses.has(goal)
      == (player.goals.has(goal)
        and is_achieved(goal, player.tree)
        and not is_achieved(goal, grown))
  }
}

pub fn begins_with(leaving: [Id], chosen: [Id]) -> Bool {
  chosen.size <= leaving.size and leaving[..chosen.size] == chosen
}

// The ways to play the card that are still open, once those in `chosen` have been picked to go.
pub fn offers(player: Player, card: Card, edition: Edition, chosen: [Id] = []) -> List<Offer> {
  // Just what the rules allow is offered, and each for what it would really do.
  claim every leaving: List<Id> {
    every spot: Spot {
      (begins_with(leaving, chosen) and can_play(player.tree, card, leaving, spot, edition))
        == any it in result { it.leaving == leaving and it.spot == spot }
    }
  }

  claim every it in result {
    make_room(player.tree, it.leaving) returns room
      and attach(room.rest, card, it.spot) returns grown
      and it.describes(player, grown)
  }

  before = player.score()
  seatings(player.tree, card, edition)
    .filter(it => begins_with(it.leaving, chosen))
    .map(seating => offer(player, before, seating))
}

fn offer(player: Player, before: Score, seating: Seating) -> Offer {
  proved require before.total() == worth(player.tree, player.goals)
  proved require before.goals.size == player.goals.size and every at, it in before.goals {
    it.goal == player.goals[at]
      and it.steps() == steps_taken(it.goal, player.tree)
      and it.is_met() == is_achieved(it.goal, player.tree)
  }

  claim result.leaving == seating.leaving and result.spot == seating.spot
  claim result.gain == worth(seating.grown, player.goals) - worth(player.tree, player.goals)
  claim result.has_advances_for(player, seating.grown)
  claim result.has_losses_for(player, seating.grown)

  after = score(seating.grown, player.goals)
  Offer {
    leaving: seating.leaving,
    spot: seating.spot,
    gain: after.total() - before.total(),
    advances: advances_between(before.goals, after.goals),
    losses: losses_between(before.goals, after.goals),
  }
}

fn advances_between(before: [Progress], after: [Progress]) -> List<Progress> {
  require before.size == after.size
  claim every goal: Goal {
    (any it in result { it.goal == goal })
      == any at, it in after { it.goal == goal and it.steps() > before[at].steps() }
  }

  var found = List<Progress>()
  for at, progress in after {
    if progress.steps() > before[at].steps() { found.push(progress) }
  }

  found
}

fn losses_between(before: [Progress], after: [Progress]) -> List<Goal> {
  require before.size == after.size
  claim every goal: Goal {
    result.has(goal)
      == any at, it in after { it.goal == goal and before[at].is_met() and not it.is_met() }
  }

  var found = List<Goal>()
  for at, progress in after {
    if before[at].is_met() and not progress.is_met() { found.push(progress.goal) }
  }

  found
}
