// What the page says about a pick: before it, while it's under way and afterward. The figures come
// from advice.stet and plan.stet, where they're proved. These sentences are only tested.
import ./advice { Offer }
import ./cards { Card, Mismatch, Spot, attach, ways_to_attach }
import ./draft { Game, Player, human }
import ./family {
  Family, Id, MustStay, Person, Refusal, generation_gap, marrying_age, most_children, peer_span,
  widest_gap,
}
import ./goals { Goal }
import ./labels { labels, plural }
import ./phrases { one_of, signed }
import ./plan { Plan, Prospect, prospect }

pub fn family_title(game: Game, at: Int) -> Text {
  if at == human { "Your family" } else { "{game.players[at].name()}'s family" }
}

pub fn own_label(at: Int) -> Str {
  if at == human { "you" } else { "your rival" }
}

pub fn names_on(card: Card) -> Text { card.guests().map(guest => guest.name).join(" and ") }

// As in "★ up to +9".
pub fn figure(worth: Prospect) -> Text {
  star = if worth.is_starred { "★ " } else { "" }
  "{star}{if worth.is_exact { "" } else { "up to " }}{signed(worth.best)}"
}

// What the player is told while no card is held.
pub fn invitation(game: Game) -> Text {
  player = game.players[human]
  news = last_pick_news(player) else return "Pick one card to keep. The rest are passed on."
  if player.tree.free_seats() > 0 { return "{news} Pick a card from this pack." }
  if game.edition.can_make_room() { return "{news} Pick a card, and make room or discard." }
  "{news} Every seat is taken."
}

// What became of the player's last card, as in "Rosa joined as first cousin."
pub fn last_pick_news(player: Player) -> Text? {
  pick = try player.last_pick
  if not pick.is_seated { return "{names_on(pick.card)} stayed home." }
  arrival = "{names_on(pick.card)} joined as {relation(player.tree, pick.card)}."
  if pick.sent_home.is_empty() { return arrival }
  gone = pick.sent_home.map(person => person.name).join(" and ")
  "{arrival} {gone} {if pick.sent_home.size == 1 { "was" } else { "were" }} sent home to make room."
}

// What the card's people are to you, in a family that they've just joined.
fn relation(grown: Family, card: Card) -> Text {
  guest_labels = labels(grown)[grown.people.size - card.guests().size..]
  if guest_labels is [a, b] and a == b { plural(a) } else { guest_labels.join(" and ") }
}

// Which choice this is. A card that has its seats takes only one.
pub fn step(plan: Plan) -> Text? {
  if plan.due == 0 or plan.options.is_empty() { return none }
  if not plan.needs_room() { return "Now attach the card" }
  if plan.due == 1 {
    "Who goes home?"
  } else {
    "Who goes home? {plan.room.gone.size + 1} of {plan.due}"
  }
}

pub fn question(plan: Plan) -> Text {
  guests = names_on(plan.card)
  if plan.options.is_empty() {
    return "There's no place for {guests}. Choose anyone to see why, or discard."
  }

  if plan.needs_room() {
    return "Make room for {guests}. Choose someone in an orange square."
  }

  verb = if plan.card.twin is none { "is" } else { "are" }
  "Whose {plan.card.title()} {verb} {guests}? Choose someone with a green ring."
}

// What would come of choosing someone, or why they can't be chosen.
pub fn outlook(plan: Plan, shown: Id) -> Text {
  id = plan.id_of(shown) else return "They're going home. Choose someone who stays."
  if plan.needs_room() { if_sent_home(plan, id) } else { if_attached(plan, id) }
}

fn if_sent_home(plan: Plan, id: Id) -> Text {
  tree = plan.room.rest
  name = tree.people[id].name
  if tree.reason_to_stay(id) is some(reason) { return explain_staying(reason, name, tree.people) }
  found = prospect(plan.through(id))
    else return "If {name} went home, there'd be no place for {names_on(plan.card)}."

  "{name} would go home to make room ({figure(found)}{goals_lost(found.losses)})."
}

fn if_attached(plan: Plan, anchor: Id) -> Text {
  summaries = plan.through(anchor).map(option => summary(plan, option))
  if summaries.is_empty() { return obstacles(plan.room.rest, plan.card, anchor) }
  "{names_on(plan.card)} would be your {summaries.join(" or your ")}."
}

// As in "half sister (+4, Better Halves 2 of 3)". Any room has to have been made.
pub fn summary(plan: Plan, option: Offer) -> Text {
  grown = attach(plan.room.rest, plan.card, option.spot) catch _ {
    panic("a card fits where it's offered")
  }

  counts = option.advances.map(it => ", {it.goal.title} {it.steps()} of {it.goal.need}").join("")
  "{relation(grown, plan.card)} ({signed(option.gain)}{counts}{goals_lost(option.losses)})"
}

fn goals_lost(losses: [Goal]) -> Text { losses.map(goal => ", {goal.title} lost").join("") }

// A child can be refused by each of two marriages for a different reason.
fn obstacles(tree: Family, card: Card, anchor: Id) -> Text {
  var reasons = List<Text>()
  for marriage in 0..ways_to_attach(tree, card, anchor) {
    _ = attach(tree, card, Spot { anchor, marriage }) catch e {
      reason = match e {
        Refusal(refusal) => explain_refusal(refusal)
        Mismatch(mismatch) => explain_mismatch(mismatch, card, tree.people[anchor].name)
      }

      if not reasons.has(reason) { reasons.push(reason) }
    }
  }

  reasons.join(" ")
}

fn explain_refusal(refusal: Refusal) -> Text {
  match refusal {
    :no_seat => "There aren't enough seats left."
    :parent_too_young(parent, child) =>
      "{parent} would have to be at least {generation_gap} years older than {child}."
    :parent_too_old(parent, child) => "{parent} is more than {widest_gap} years older than {child}."
    :too_young_to_marry(name) => "{name} is under {marrying_age}, and too young to marry."
    :partners_too_far_apart(a, b) =>
      "{a} and {b} would be partners, but are over {peer_span} years apart."
    :siblings_too_far_apart(a, b) =>
      "{a} and {b} would be siblings, but are over {peer_span} years apart."
    :too_many_parents => "Nobody has more than two parents."
    :too_many_children => "That would make more than {most_children} children in one household."
  }
}

fn explain_mismatch(mismatch: Mismatch, card: Card, name: Str) -> Text {
  match mismatch {
    :no_such_spot => "There's no such place in the family."
    :has_that_parent => "{name} already has a {card.title()}."
    :already_married => "{name} is already married."
    :not_married_yet => "{name} needs a first marriage before a second."
    :married_twice => "{name} has already married twice."
  }
}

fn explain_staying(reason: MustStay, name: Str, people: [Person]) -> Text {
  match reason {
    :founder => "You and your parents can't go home."
    :only_link(id) => "{name} can't go, as {people[id].name}'s only link to you."
    :first_spouse(id) =>
      "{name} can't go, as the first spouse of {people[id].name}, who has remarried."
    :has_child(id) => "{name} can't go, as a second spouse who has a child with {people[id].name}."
  }
}

// Which of the next choices would lose which met goal. It names them, since a phone can't point.
pub fn warnings(plan: Plan) -> List<Text> { plan.goals.filter_map(goal => warning(plan, goal)) }

fn warning(plan: Plan, goal: Goal) -> Text? {
  var losing = List<Text>(), keeping = List<Text>()
  for id, person in plan.room.rest.people {
    found = prospect(plan.through(id)) else continue
    if found.losses.has(goal) { losing.push(person.name) } else { keeping.push(person.name) }
  }

  if losing.is_empty() { return none }
  if keeping.is_empty() { return "{goal.title} would be lost." }
  if keeping.size < losing.size {
    "{goal.title} would be lost unless you choose {one_of(keeping)}."
  } else {
    "{goal.title} would be lost if you choose {one_of(losing)}."
  }
}
