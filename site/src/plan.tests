import ./cards { attach }
import ./deck { Dealer }
import ./helpers {
  full_house, full_house_goals, id_of, join, man, ned, rex, sent_home, sprawl, twins, woman,
}
import ./scoring { score }

// The plan once these people have been chosen to go, as they would be on the page.
fn holding(card: Card, going: [Str], tree: family.Family) -> Plan {
  player = Player { tree, goals: full_house_goals }
  var plan = Plan(player, card, :fourth, [])
  for name in going {
    id = plan.id_of(id_of(tree, name)) else panic("{name} is already going")
    plan = Plan(player, card, :fourth, plan.room.leaving + [id])
  }

  plan
}

fn offered(card: Card, going: [Str]) -> List<Text> {
  tree = full_house()
  var found = List<Text>()
  for id, mark in holding(card, going, tree).marks() {
    if mark is :open(it) {
      found.push("{tree.people[id].name} {if it.is_starred { "★" } else { "" }}{signed(it.best)}")
    }
  }

  found
}

fn told(card: Card, going: [Str], name: Str) -> Text {
  holding(card, going, full_house()).outlook(id_of(full_house(), name))
}

test "a card and each person who could go show the best that's still possible" {
  expect prospect(holding(ned, [], full_house()).options)?.figure() == "★ up to +9"
  expect offered(ned, []).join(", ")
    == "Gran ★+9, Carl ★0, Dot +1, Eli +1, Fay +1, Gus ★+8, Ivy ★+6, Lou ★0, Max ★+8"
  expect offered(ned, ["Dot"]).join(", ") == "Ada −2, Mom +1, Dad −2, Bea 0, Carl 0, Gus 0, Hank +1"
}

test "anyone who isn't offered gets a reason" {
  for name in ["Ada", "Mom", "Dad"] {
    expect told(ned, [], name) == "You and your parents can't go home."
  }

  expect told(ned, [], "Bea") == "Bea can't go, as Carl's only link to you."
  expect told(ned, [], "Jude") == "Jude can't go, as Kim's only link to you."
  expect told(ned, [], "Hank") == "Hank can't go, as a second spouse who has a child with Mom."
  expect told(twins, ["Gran"], "Kim")
    == "Kim can't go, as the first spouse of Jude, who has remarried."
  expect told(ned, ["Gran"], "Gran") == "They're going home. Choose someone who stays."
  expect told(ned, ["Gran"], "Ivy") == "Ivy would have to be at least 18 years older than Ned."
}

test "someone isn't offered if the card has no place without them" {
  beau = Card { role: :spouse, guest: man("Beau", 80) }
  expect offered(beau, []).join(", ")
    == "Carl 0, Dot −2, Eli −2, Fay −2, Gus −1, Ivy −3, Lou 0, Max −1"
  expect told(beau, [], "Gran") == "If Gran went home, there'd be no place for Beau."
}

fn is_offered(going: [Str], name: Str) -> Bool {
  offered(twins, going).any(it => it.starts_with(name))
}

test "the second to go for twins may be someone whom the first has freed" {
  expect not is_offered([], "Hank") and not is_offered([], "Kim")
  expect is_offered(["Ivy"], "Hank") and not is_offered(["Ivy"], "Kim")
  expect is_offered(["Lou"], "Kim") and not is_offered(["Lou"], "Hank")
  expect told(twins, ["Gran", "Max"], "Hank")
    == "Tim and Tia would be your half brother and half sister (+5)."
}

test "each step is named, and nobody is asked to go while there are seats" {
  expect holding(twins, [], full_house()).step() == "Who goes home? 1 of 2"
  expect holding(twins, ["Gran"], full_house()).step() == "Who goes home? 2 of 2"
  expect holding(twins, ["Gran", "Max"], full_house()).step() == "Now attach the card"
  fifteen = sent_home(full_house(), ["Max"])
  expect holding(twins, [], fifteen).step() == "Who goes home?"
  expect holding(twins, ["Gran"], fifteen).step() == "Now attach the card"
  roomy = holding(twins, [], sent_home(fifteen, ["Gran"]))
  expect roomy.step() is none and not roomy.needs_room()
}

test "a warning says which choices would lose a met goal" {
  expect holding(ned, [], full_house()).warnings()
    == ["Plus-Ones would be lost if you choose Carl or Lou."]
  expect told(ned, [], "Carl") == "Carl would go home to make room (★ up to 0, Plus-Ones lost)."
  expect holding(ned, ["Carl"], full_house()).warnings() == ["Plus-Ones would be lost."]
  expect holding(ned, ["Gran"], full_house()).warnings() == []
  expect holding(rex, [], full_house()).warnings() == []
  expect holding(rex, ["Carl"], full_house()).warnings() == []
}

test "a loss that depends on the place is told when the place is chosen" {
  var tree = sent_home(full_house(), ["Gran"])
  join(edit tree, woman("Una", 20), :child, "Gus")
  expect holding(ned, [], tree).warnings().size == 1
  expect holding(twins, ["Dot", "Lou"], tree).warnings()
    == ["Cousin Club would be lost if you choose Mom, Dad or Hank.", "Plus-Ones would be lost."]
  expect holding(ned, ["Dot"], tree).warnings()
    == ["Cousin Club would be lost unless you choose Bea, Carl or Gus."]
}

test "whoever is chosen is the one who goes, and the pick can end on the figure that they showed" (
  seed: u32,
  size: u8,
  choices: [u8; 3],
) {
  set_time_limit(120s)
  var dealer = Dealer(seed, "")
  player = Player {
    tree: sprawl(seed, size: 15 + size % 2),
    goals: dealer.shuffled(Goal.all.map(goal => goal))[..3],
  }

  card = dealer.deck()[0]
  var plan = Plan(player, card, :fourth, [])
  var promised = (prospect(plan.options) else return).best
  for choice in choices {
    var open = List<(Id, Int)>()
    for at, mark in plan.marks() {
      expect plan.outlook(at).ends_with(".")
      if mark is :open(it) { open.push((at, it.best)) }
    }

    expect open.map(it => it.1).max() == promised
    (shown, best) = open[Int(choice) % open.size]
    id = plan.id_of(shown) else panic("they're open")
    expect plan.room.rest.people[id] == player.tree.people[shown]
    if not plan.needs_room() {
      totals = plan.through(id)
        .map(it => score(attach(plan.room.rest, card, it.spot), player.goals).total())
      expect totals.max() == player.score().total() + best
      return
    }

    promised = best
    plan = Plan(player, card, :fourth, plan.room.leaving + [id])
  }

  panic("a pick takes three choices at most")
}
