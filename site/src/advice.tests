import ./cards { Role }
import ./deck { Dealer }
import ./draft { Pick }
import ./family { Person }
import ./helpers { full_house, full_house_goals, id_of, join, man, ned, rex, sprawl, trio, woman }
import ./plan { Plan }

fn goals_to_advance(player: Player, card: Card, edition: Edition, chosen: [Id] = []) -> List<Goal> {
  Plan(player, card, edition, chosen).starred
}

fn blended() -> Player {
  var tree = trio()
  join(edit tree, man("Step", 66), :second_spouse, "Mom")
  join(edit tree, woman("Gran", 70), :parent, "Mom")
  Player { tree, goals: [:halves, :forebear] }
}

fn told(role: Role, guest: Person, anchor: Str) -> Text {
  outlook_for(blended(), Card { role, guest }, [], anchor)
}

fn outlook_for(player: Player, card: Card, leaving: [Id], anchor: Str) -> Text {
  rest = make_room(player.tree, leaving).rest
  outlook(rest, card, offers(player, card, :fourth, chosen: leaving), id_of(rest, anchor))
}

test "an offer gives the relation, the points and any goal that it advances" {
  expect told(:child, man("Bo", 20), "Mom")
    == "Bo would be your brother (+1) or your half brother (+4, Better Halves 1 of 3)."
  expect told(:parent, man("Bo", 95), "Gran")
    == "Bo would be your great-grandfather (+10, Living History 1 of 1)."
}

test "a goal that's already met isn't offered again" {
  var player = blended()
  join(edit player.tree, man("Elder", 95), :parent, "Gran")
  expect outlook_for(player, Card { role: :parent, guest: woman("Bea", 95) }, [], "Gran")
    == "Bea would be your great-grandmother (+1)."
}

test "a refusal names the people and the rule" {
  expect told(:child, man("Bo", 10), "Ada")
    == "Ada would have to be at least 18 years older than Bo."
  expect told(:child, man("Bo", 19), "Gran") == "Gran is more than 50 years older than Bo."
  expect told(:parent, woman("Bea", 70), "Mom") == "Mom already has a mother."
  expect told(:spouse, man("Bo", 48), "Ada")
    == "Ada and Bo would be partners, but are over 20 years apart."
  expect told(:second_spouse, man("Bo", 70), "Gran")
    == "Gran needs a first marriage before a second."
  expect told(:spouse, man("Bo", 50), "Dad") == "Dad is already married."
  expect told(:second_spouse, man("Bo", 50), "Mom") == "Mom has already married twice."
  expect told(:spouse, man("Bo", 20), "Ada") == "Bo is under 21, and too young to marry."
  expect told(:child, man("Bo", 5), "Mom")
    == "Ada and Bo would be siblings, but are over 20 years apart. Step is more than 50 years older than Bo."
}

fn told_without(going: Str, card: Card, anchor: Str) -> Text {
  player = Player { tree: full_house(), goals: full_house_goals }
  outlook_for(player, card, [id_of(player.tree, going)], anchor)
}

test "an offer that makes room gives the net change, and any goal that it loses" {
  expect told_without("Gran", ned, "Gus")
    == "Ned would be your first cousin (+9, Cousin Club 4 of 4)."
  expect told_without("Dot", ned, "Gus") == "Ned would be your first cousin (0)."
  expect told_without("Carl", ned, "Bea")
    == "Ned would be your first cousin (0, Cousin Club 4 of 4, Plus-Ones lost)."
  expect told_without("Carl", ned, "Ada") == "Ned would be your son (−9, Plus-Ones lost)."
  expect told_without("Carl", rex, "Bea") == "Rex would be your aunt's husband (0)."
}

test "a goal can only advance if its count would end higher than it is before the pick" {
  player = Player { tree: full_house(), goals: full_house_goals }
  expect goals_to_advance(player, ned, :fourth) == [:cousins]
  expect goals_to_advance(player, ned, :fourth, chosen: [id_of(player.tree, "Gran")]) == [:cousins]
  expect goals_to_advance(player, ned, :fourth, chosen: [id_of(player.tree, "Dot")]) == []
  expect goals_to_advance(player, rex, :fourth) == []
}

test "twins are announced together" {
  card = Card { role: :child, guest: man("Bo", 20), twin: man("Cy", 20) }
  var player = blended()
  expect last_pick_news(player) is none
  player.last_pick = Pick { card, is_seated: false }
  expect last_pick_news(player) == "Bo and Cy stayed home."
  player.tree = attach(player.tree, card, Spot { anchor: 3 })
  player.last_pick = Pick { card, is_seated: true }
  expect last_pick_news(player) == "Bo and Cy joined as half brothers."
  player.last_pick = Pick { card, is_seated: true, sent_home: [woman("Di", 5), man("Ed", 7)] }
  expect last_pick_news(player)
    == "Bo and Cy joined as half brothers. Di and Ed were sent home to make room."
}

test "if nobody goes, an offer stars just the unmet goals that gain someone, and costs no points" (
  seed: u32,
  size: u8,
) {
  var dealer = Dealer(seed, "")
  player = Player { tree: sprawl(seed, size: 3 + size % 13), goals: Goal.all.map(goal => goal) }
  before = player.score().goals
  for card in dealer.deck()[..3] {
    for it in offers(player, card, :third) {
      after = score(attach(player.tree, card, it.spot), player.goals).goals
      expect it.gain >= card.guests().size
      expect it.advances == after.filter(now => {
        was = before[Int(now.goal)]
        not was.is_met() and now.counted != was.counted
      })
    }
  }
}

test "a held card shows the goals of all its places, and not those of the best alone" {
  var player = blended()
  player.goals = [:cousins, :siblings, :halves]
  expect goals_to_advance(player, Card { role: :child, guest: man("Bo", 20) }, :fourth)
    == [:siblings, :halves]
  expect goals_to_advance(player, Card { role: :child, guest: man("Bo", 110) }, :fourth) == []
}

test "a card that's refused always gets a reason" (seed: u32, size: u8) {
  var dealer = Dealer(seed, "")
  player = Player { tree: sprawl(seed, size: 3 + size % 14), goals: [] }
  card = dealer.deck()[0]
  options = offers(player, card, :third)
  for id in 0..player.tree.people.size {
    expect outlook(player.tree, card, options, id).ends_with(".")
  }
}
