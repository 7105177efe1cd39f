import random
import ./cards { Role }
import ./deck { Dealer }
import ./draft { Game, Pick, PlayerAge }
import ./helpers {
  Growth, full_house, full_house_goals, grow, id_of, join, man, ned, rex, sprawl, trio, woman,
}
import ./plan { Plan }

fn goals_to_advance(player: Player, card: Card, edition: Edition, chosen: [Id] = []) -> List<Goal> {
  Plan(player, card, edition, chosen).starred
}

fn blended() -> Player {
  var tree = trio()
  join(edit tree, man("Step", 66), :second_spouse, "Mom")
  join(edit tree, woman("Gran", 70), :parent, "Mom")
  Player { tree, goals: [:halves, :forebear] }
}

fn told(role: Role, guest: Person, anchor: Str) -> Text {
  outlook_for(blended(), Card { role, guest }, [], anchor)
}

fn outlook_for(player: Player, card: Card, leaving: [Id], anchor: Str) -> Text {
  rest = make_room(player.tree, leaving).rest
  outlook(rest, card, offers(player, card, :fourth, chosen: leaving), id_of(rest, anchor))
}

test "an offer gives the relation, the points and any goal that it advances" {
  expect told(:child, man("Bo", 20), "Mom")
    == "Bo would be your brother (+1) or your half brother (+4, Better Halves 1 of 3)."
  expect told(:parent, man("Bo", 95), "Gran")
    == "Bo would be your great-grandfather (+10, Living History 1 of 1)."
}

test "a goal that's already met isn't offered again" {
  var player = blended()
  join(edit player.tree, man("Elder", 95), :parent, "Gran")
  expect outlook_for(player, Card { role: :parent, guest: woman("Bea", 95) }, [], "Gran")
    == "Bea would be your great-grandmother (+1)."
}

test "a refusal names the people and the rule" {
  expect told(:child, man("Bo", 10), "Ada")
    == "Ada would have to be at least 18 years older than Bo."
  expect told(:child, man("Bo", 19), "Gran") == "Gran is more than 50 years older than Bo."
  expect told(:parent, woman("Bea", 70), "Mom") == "Mom already has a mother."
  expect told(:spouse, man("Bo", 48), "Ada")
    == "Ada and Bo would be partners, but are over 20 years apart."
  expect told(:second_spouse, man("Bo", 70), "Gran")
    == "Gran needs a first marriage before a second."
  expect told(:spouse, man("Bo", 50), "Dad") == "Dad is already married."
  expect told(:second_spouse, man("Bo", 50), "Mom") == "Mom has already married twice."
  expect told(:spouse, man("Bo", 20), "Ada") == "Bo is under 21, and too young to marry."
  expect told(:child, man("Bo", 5), "Mom")
    == "Ada and Bo would be siblings, but are over 20 years apart. Step is more than 50 years older than Bo."
}

fn told_without(going: Str, card: Card, anchor: Str) -> Text {
  player = Player { tree: full_house(), goals: full_house_goals }
  outlook_for(player, card, [id_of(player.tree, going)], anchor)
}

test "an offer that makes room gives the net change, and any goal that it loses" {
  expect told_without("Gran", ned, "Gus")
    == "Ned would be your first cousin (+9, Cousin Club 4 of 4)."
  expect told_without("Dot", ned, "Gus") == "Ned would be your first cousin (0)."
  expect told_without("Carl", ned, "Bea")
    == "Ned would be your first cousin (0, Cousin Club 4 of 4, Plus-Ones lost)."
  expect told_without("Carl", ned, "Ada") == "Ned would be your son (−9, Plus-Ones lost)."
  expect told_without("Carl", rex, "Bea") == "Rex would be your aunt's husband (0)."
}

test "a goal can only advance if its count would end higher than it is before the pick" {
  player = Player { tree: full_house(), goals: full_house_goals }
  expect goals_to_advance(player, ned, :fourth) == [:cousins]
  expect goals_to_advance(player, ned, :fourth, chosen: [id_of(player.tree, "Gran")]) == [:cousins]
  expect goals_to_advance(player, ned, :fourth, chosen: [id_of(player.tree, "Dot")]) == []
  expect goals_to_advance(player, rex, :fourth) == []
}

test "twins are announced together" {
  card = Card { role: :child, guest: man("Bo", 20), twin: man("Cy", 20) }
  var player = blended()
  expect last_pick_news(player) is none
  player.last_pick = Pick { card, is_seated: false }
  expect last_pick_news(player) == "Bo and Cy stayed home."
  player.tree = attach(player.tree, card, Spot { anchor: 3 })
  player.last_pick = Pick { card, is_seated: true }
  expect last_pick_news(player) == "Bo and Cy joined as half brothers."
  player.last_pick = Pick { card, is_seated: true, sent_home: [woman("Di", 5), man("Ed", 7)] }
  expect last_pick_news(player)
    == "Bo and Cy joined as half brothers. Di and Ed were sent home to make room."
}

test "if nobody goes, an offer stars just the unmet goals that gain someone, and costs no points" (
  seed: u32,
  size: u8,
) {
  var dealer = Dealer(seed, "")
  player = Player { tree: sprawl(seed, size: 3 + size % 13), goals: Goal.all.map(goal => goal) }
  before = player.score().goals
  for card in dealer.deck()[..3] {
    for it in offers(player, card, :third) {
      after = score(attach(player.tree, card, it.spot), player.goals).goals
      expect it.gain >= card.guests().size
      expect it.advances == after.filter(now => {
        was = before[Int(now.goal)]
        not was.is_met() and now.counted != was.counted
      })
    }
  }
}

test "a held card shows the goals of all its places, and not those of the best alone" {
  var player = blended()
  player.goals = [:cousins, :siblings, :halves]
  expect goals_to_advance(player, Card { role: :child, guest: man("Bo", 20) }, :fourth)
    == [:siblings, :halves]
  expect goals_to_advance(player, Card { role: :child, guest: man("Bo", 110) }, :fourth) == []
}

test "a card that's refused always gets a reason" (seed: u32, size: u8) {
  var dealer = Dealer(seed, "")
  player = Player { tree: sprawl(seed, size: 3 + size % 14), goals: [] }
  card = dealer.deck()[0]
  options = offers(player, card, :third)
  for id in 0..player.tree.people.size {
    expect outlook(player.tree, card, options, id).ends_with(".")
  }
}

test "a hint moves on once its first step is taken, and names those who can take the next" {
  var tree = trio()
  expect hint(:halves, tree) == "Let a parent remarry, and then add children."
  join(edit tree, man("Step", 50), :second_spouse, "Mom")
  expect hint(:halves, tree) == "Add children to a parent's second marriage."

  // No card could be the child of someone who is 18.
  join(edit tree, man("Kid", 18), :sibling, "Ada")
  expect hint(:nieces, tree) == "You'll need a grown-up brother or sister, of 19 or over."
  expect hint(:young_uncle, tree) == "A late baby for a parent's second marriage helps."
  join(edit tree, man("Half", 19), :child, "Step")
  expect hint(:young_uncle, tree) == "Give a boy an older niece, or a girl a younger uncle."
  join(edit tree, woman("Sis", 30), :sibling, "Ada")
  expect hint(:nieces, tree) == "Give Half or Sis children."

  join(edit tree, woman("Gran", 75), :parent, "Mom")
  join(edit tree, man("Gramps", 75), :spouse, "Gran")
  join(edit tree, man("Beau", 60), :second_spouse, "Gran")
  join(edit tree, man("Pop", 77), :parent, "Dad")
  expect hint(:forebear, tree) == "Give Gran, Gramps or Pop a parent."
}

// Whether the hint's words ask for someone like this. A new hint has to be read here too.
fn asks_for(words: Str, tree: Family, id: Id, label: Str) -> Bool {
  age = tree.people[id].age
  kin = label.strip_prefix("half ") else label
  is_grandparent = label is "grandmother" | "grandfather"
  named = words.replace(",", "")
    .words()
    .list()
    .filter_map(word => tree.people.find_where(person => person.name == word))
  match words {
    "Give your aunts and uncles children." => kin == "first cousin"
    "A late baby for a parent's second marriage helps." => tree.parents_of(id) is [a, b]
      and (tree.partners_of(a).get(1) == b or tree.partners_of(b).get(1) == a)
    "Give a boy an older niece, or a girl a younger uncle." =>
      goals.qualifies(:young_uncle, tree, id, none)
    "Give your parents sisters." => kin == "aunt"
    "Let a parent remarry, and then add children." =>
      label is "stepmother" | "stepfather" | "half sister" | "half brother"
    "Add children to a parent's second marriage." => label is "half sister" | "half brother"
    "Give your parents parents." | "Add grandparents, and then their siblings." => is_grandparent
    "A grandparent has to come first." => is_grandparent
    "Anyone's children will do." => age < 13
    "A second spouse can remarry too." => tree.partners_of(id).size == 2
    "You'll need a grown-up brother or sister, of 19 or over." =>
      kin is "sister" | "brother" and age >= 19
    "That's a cousin's child, or a parent's cousin." =>
      kin.ends_with("cousin once removed") and not kin.has('\'')
    "Give your parents more children." => label is "sister" | "brother"
    "Any full siblings of the same age count." => any other, person in tree.people {
      tree.are_full_siblings(id, other) and person.age == age
    }
    "Anyone from 13 to 19 will do." => 13 <= age <= 19
    "Spouses count, and so do their families." =>
      ["wife", "husband", "step", "-in-law"].any(word => label.contains(word))
    _ if named.size > 0 and words.ends_with(" a parent.") =>
      named.any(child => tree.is_parent(id, child))
    _ if named.size > 0 and words.ends_with(" children.") =>
      named.any(parent => tree.is_parent(parent, id))
    else => panic("who does this ask for? {words}")
  }
}

fn needless_hints(tree: Family) -> List<Text> {
  var needless = List<Text>()
  for progress in score(tree, Goal.all).goals.filter(it => it.counted.is_empty()) {
    words = hint(progress.goal, tree)
    for id, label in labels(tree) {
      if asks_for(words, tree, id, label) { needless.push("{label}: {words}") }
    }
  }

  needless
}

test "no hint asks for someone who's already in the tree" (
  steps: List<Growth>,
  seed: u32,
  size: u8,
) {
  expect needless_hints(grow(steps)) == []
  expect needless_hints(sprawl(seed, size: 3 + size % 14)) == []
}

test "nor does one at any other age, as a family grows" (seed: u32, age: PlayerAge) {
  var tree = Game(seed, woman("Ada", age)).players[0].tree
  var dealer = Dealer(seed, "Ada"), rng = random.new(seed)
  expect needless_hints(tree) == []
  for card in dealer.deck() {
    options = cards.placements(tree, card)
    if options.is_empty() { continue }
    tree = options[rng.below(options.size)].grown
    expect needless_hints(tree) == []
  }
}
