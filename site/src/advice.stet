// What the page tells a player about a card: what each spot is worth, and why the others won't do.
import ./cards { Card, Mismatch, Spot, attach }
import ./draft { Player }
import ./edition { Edition }
import ./family {
  Family, Id, Refusal, generation_gap, marrying_age, most_children, peer_span, widest_gap,
}
import ./goals { Goal, Progress, is_achieved, steps_taken }
import ./labels { labels, plural }
import ./room { Seating, can_play, make_room, seatings }
import ./scoring { Score, score, worth }

// `gain` is the net change in the total. `advances` has the goals that this brings closer, as they
// would then stand, and `losses` has those that would no longer be met.
pub data Offer {
  leaving: List<Id>,
  spot: Spot,
  gain: Int,
  advances: List<Progress>,
  losses: List<Goal>,
}

// Whether the offer says just what would change if the player's family became `grown`.
spec fn Offer.describes(self, player: Player, grown: Family) -> Bool {
  @gain == worth(grown, player.goals) - worth(player.tree, player.goals)
    and @has_advances_for(player, grown)
    and @has_losses_for(player, grown)
}

spec fn Offer.has_advances_for(self, player: Player, grown: Family) -> Bool {
  every goal: Goal {
    (any it in @advances { it.goal == goal })
      == (player.goals.has(goal) and steps_taken(goal, grown) > steps_taken(goal, player.tree))
  }
}

spec fn Offer.has_losses_for(self, player: Player, grown: Family) -> Bool {
  every goal: Goal {
    @losses.has(goal)
      == (player.goals.has(goal)
        and is_achieved(goal, player.tree)
        and not is_achieved(goal, grown))
  }
}

pub fn begins_with(leaving: [Id], chosen: [Id]) -> Bool {
  chosen.size <= leaving.size and leaving[..chosen.size] == chosen
}

// The ways to play the card that are still open, once those in `chosen` have been picked to go.
pub fn offers(player: Player, card: Card, edition: Edition, chosen: [Id] = []) -> List<Offer> {
  // Just what the rules allow is offered, and each for what it would really do.
  claim every leaving: List<Id> {
    every spot: Spot {
      (begins_with(leaving, chosen) and can_play(player.tree, card, leaving, spot, edition))
        == any it in result { it.leaving == leaving and it.spot == spot }
    }
  }

  claim every it in result {
    make_room(player.tree, it.leaving) returns room
      and attach(room.rest, card, it.spot) returns grown
      and it.describes(player, grown)
  }

  before = player.score()
  seatings(player.tree, card, edition)
    .filter(it => begins_with(it.leaving, chosen))
    .map(seating => offer(player, before, seating))
}

fn offer(player: Player, before: Score, seating: Seating) -> Offer {
  proved require before.total() == worth(player.tree, player.goals)
  proved require before.goals.size == player.goals.size and every at, it in before.goals {
    it.goal == player.goals[at]
      and it.steps() == steps_taken(it.goal, player.tree)
      and it.is_met() == is_achieved(it.goal, player.tree)
  }

  claim result.leaving == seating.leaving and result.spot == seating.spot
  claim result.gain == worth(seating.grown, player.goals) - worth(player.tree, player.goals)
  claim result.has_advances_for(player, seating.grown)
  claim result.has_losses_for(player, seating.grown)

  after = score(seating.grown, player.goals)
  Offer {
    leaving: seating.leaving,
    spot: seating.spot,
    gain: after.total() - before.total(),
    advances: advances_between(before.goals, after.goals),
    losses: losses_between(before.goals, after.goals),
  }
}

fn advances_between(before: [Progress], after: [Progress]) -> List<Progress> {
  require before.size == after.size
  claim every goal: Goal {
    (any it in result { it.goal == goal })
      == any at, it in after { it.goal == goal and it.steps() > before[at].steps() }
  }

  var found = List<Progress>()
  for at, progress in after {
    if progress.steps() > before[at].steps() { found.push(progress) }
  }

  found
}

fn losses_between(before: [Progress], after: [Progress]) -> List<Goal> {
  require before.size == after.size
  claim every goal: Goal {
    result.has(goal)
      == any at, it in after { it.goal == goal and before[at].is_met() and not it.is_met() }
  }

  var found = List<Goal>()
  for at, progress in after {
    if before[at].is_met() and not progress.is_met() { found.push(progress.goal) }
  }

  found
}

// As in "half sister (+4, Better Halves 2 of 3)". `tree` is the family once any room is made.
pub fn Offer.summary(self, tree: Family, card: Card) -> Text {
  grown = attach(tree, card, @spot) catch _ { panic("a card fits where it's offered") }
  goals = @advances.map(it => ", {it.goal.title} {it.steps()} of {it.goal.need}")
  lost = @losses.map(goal => ", {goal.title} lost")
  "{relation(grown, card)} ({signed(@gain)}{goals.join("")}{lost.join("")})"
}

pub fn signed(points: Int) -> Text {
  if points > 0 { "+{points}" } else if points < 0 { "−{-points}" } else { "0" }
}

pub fn names_on(card: Card) -> Text { card.guests().map(guest => guest.name).join(" and ") }

// What the card's people are to you, in a family that they've just joined.
fn relation(grown: Family, card: Card) -> Text {
  guest_labels = labels(grown)[grown.people.size - card.guests().size..]
  if guest_labels is [a, b] and a == b { plural(a) } else { guest_labels.join(" and ") }
}

// What became of the player's last card, as in "Rosa joined as first cousin."
pub fn last_pick_news(player: Player) -> Text? {
  pick = try player.last_pick
  if not pick.is_seated { return "{names_on(pick.card)} stayed home." }
  arrival = "{names_on(pick.card)} joined as {relation(player.tree, pick.card)}."
  if pick.sent_home.is_empty() { return arrival }
  gone = pick.sent_home.map(person => person.name).join(" and ")
  "{arrival} {gone} {if pick.sent_home.size == 1 { "was" } else { "were" }} sent home to make room."
}

// What would happen if the card were attached to `anchor`, or why it can't be. `tree` is the family
// once any room has been made, and `options` are the card's places in it.
pub fn outlook(tree: Family, card: Card, options: [Offer], anchor: Id) -> Text {
  here = options.filter(it => it.spot.anchor == anchor)
  if here.is_empty() { return obstacles(tree, card, anchor) }
  "{names_on(card)} would be your {here.map(it => it.summary(tree, card)).join(" or your ")}."
}

// A child can be refused by each of two marriages for a different reason.
fn obstacles(tree: Family, card: Card, anchor: Id) -> Text {
  var reasons = List<Text>()
  for marriage in 0..cards.ways_to_attach(tree, card, anchor) {
    _ = attach(tree, card, Spot { anchor, marriage }) catch e {
      reason = match e {
        Refusal(refusal) => explain_refusal(refusal)
        Mismatch(mismatch) => explain_mismatch(mismatch, card, tree.people[anchor].name)
      }

      if not reasons.has(reason) { reasons.push(reason) }
    }
  }

  reasons.join(" ")
}

fn explain_refusal(refusal: Refusal) -> Text {
  match refusal {
    :no_seat => "There aren't enough seats left."
    :parent_too_young(parent, child) =>
      "{parent} would have to be at least {generation_gap} years older than {child}."
    :parent_too_old(parent, child) => "{parent} is more than {widest_gap} years older than {child}."
    :too_young_to_marry(name) => "{name} is under {marrying_age}, and too young to marry."
    :partners_too_far_apart(a, b) =>
      "{a} and {b} would be partners, but are over {peer_span} years apart."
    :siblings_too_far_apart(a, b) =>
      "{a} and {b} would be siblings, but are over {peer_span} years apart."
    :too_many_parents => "Nobody has more than two parents."
    :too_many_children => "That would make more than {most_children} children in one household."
  }
}

fn explain_mismatch(mismatch: Mismatch, card: Card, name: Str) -> Text {
  match mismatch {
    :no_such_spot => "There's no such place in the family."
    :has_that_parent => "{name} already has a {card.title()}."
    :already_married => "{name} is already married."
    :not_married_yet => "{name} needs a first marriage before a second."
    :married_twice => "{name} has already married twice."
  }
}

// As in "Bo, Cy or Di".
pub fn one_of(names: [Text]) -> Text {
  last = names.size - 1
  if last == 0 { names[0] } else { "{names[..last].join(", ")} or {names[last]}" }
}
