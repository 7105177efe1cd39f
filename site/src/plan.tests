import ./cards { attach }
import ./deck { Dealer }
import ./helpers { blended, full_house, holding, man, ned, rex, sprawl, twins }
import ./phrases { signed }
import ./scoring { score }
import ./wording { outlook }

fn offered(card: Card, going: [Str]) -> List<Text> {
  tree = full_house()
  var found = List<Text>()
  for id, mark in holding(card, going, tree).marks() {
    if mark is :open(it) {
      found.push("{tree.people[id].name} {if it.is_starred { "★" } else { "" }}{signed(it.best)}")
    }
  }

  found
}

test "a card and each person who could go show the best that's still possible" {
  expect prospect(holding(ned, [], full_house()).options)
    == Prospect { best: 9, is_exact: false, is_starred: true, losses: [] }
  expect offered(ned, []).join(", ")
    == "Gran ★+9, Carl ★0, Dot +1, Eli +1, Fay +1, Gus ★+8, Ivy ★+6, Lou ★0, Max ★+8"
  expect offered(ned, ["Dot"]).join(", ") == "Ada −2, Mom +1, Dad −2, Bea 0, Carl 0, Gus 0, Hank +1"
}

test "someone isn't offered if the card has no place without them" {
  beau = Card { role: :spouse, guest: man("Beau", 80) }
  expect offered(beau, []).join(", ")
    == "Carl 0, Dot −2, Eli −2, Fay −2, Gus −1, Ivy −3, Lou 0, Max −1"
}

fn is_offered(going: [Str], name: Str) -> Bool {
  offered(twins, going).any(it => it.starts_with(name))
}

test "the second to go for twins may be someone whom the first has freed" {
  expect not is_offered([], "Hank") and not is_offered([], "Kim")
  expect is_offered(["Ivy"], "Hank") and not is_offered(["Ivy"], "Kim")
  expect is_offered(["Lou"], "Kim") and not is_offered(["Lou"], "Hank")
}

test "whoever is chosen is the one who goes, and the pick can end on the figure that they showed" (
  seed: u32,
  size: u8,
  choices: [u8; 3],
) {
  set_time_limit(120s)
  var dealer = Dealer(seed, "")
  player = Player {
    tree: sprawl(seed, size: 15 + size % 2),
    goals: dealer.shuffled(Goal.all.map(goal => goal))[..3],
  }

  card = dealer.deck()[0]
  var plan = Plan(player, card, :fourth, [])
  var promised = (prospect(plan.options) else return).best
  for choice in choices {
    var open = List<(Id, Int)>()
    for at, mark in plan.marks() {
      expect outlook(plan, at).ends_with(".")
      if mark is :open(it) { open.push((at, it.best)) }
    }

    expect open.map(it => it.1).max() == promised
    (shown, best) = open[Int(choice) % open.size]
    id = plan.id_of(shown) else panic("they're open")
    expect plan.room.rest.people[id] == player.tree.people[shown]
    if not plan.needs_room() {
      totals = plan.through(id)
        .map(it => score(attach(plan.room.rest, card, it.spot), player.goals).total())
      expect totals.max() == player.score().total() + best
      return
    }

    promised = best
    plan = Plan(player, card, :fourth, plan.room.leaving + [id])
  }

  panic("a pick takes three choices at most")
}

test "a goal can only advance if its count would end higher than it is before the pick" {
  expect holding(ned, [], full_house()).starred == [:cousins]
  expect holding(ned, ["Gran"], full_house()).starred == [:cousins]
  expect holding(ned, ["Dot"], full_house()).starred == []
  expect holding(rex, [], full_house()).starred == []
}

test "a held card shows the goals of all its places, and not those of the best alone" {
  var player = blended()
  player.goals = [:cousins, :siblings, :halves]
  expect Plan(player, Card { role: :child, guest: man("Bo", 20) }, :fourth, []).starred
    == [:siblings, :halves]
  expect Plan(player, Card { role: :child, guest: man("Bo", 110) }, :fourth, []).starred == []
}
