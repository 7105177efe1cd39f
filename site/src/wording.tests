import ./cards { Role }
import ./deck { Dealer }
import ./draft { Pick }
import ./helpers {
  blended, full_house, holding, id_of, join, man, ned, rex, sent_home, sprawl, twins, woman,
}

fn told(role: Role, guest: Person, anchor: Str, player: Player = blended()) -> Text {
  outlook(Plan(player, Card { role, guest }, :fourth, []), id_of(player.tree, anchor))
}

test "an offer gives the relation, the points and any goal that it advances" {
  expect told(:child, man("Bo", 20), "Mom")
    == "Bo would be your brother (+1) or your half brother (+4, Better Halves 1 of 3)."
  expect told(:parent, man("Bo", 95), "Gran")
    == "Bo would be your great-grandfather (+10, Living History 1 of 1)."
}

test "a goal that's already met isn't offered again" {
  var player = blended()
  join(edit player.tree, man("Elder", 95), :parent, "Gran")
  expect told(:parent, woman("Bea", 95), "Gran", player: player)
    == "Bea would be your great-grandmother (+1)."
}

test "a refusal names the people and the rule" {
  expect told(:child, man("Bo", 10), "Ada")
    == "Ada would have to be at least 18 years older than Bo."
  expect told(:child, man("Bo", 19), "Gran") == "Gran is more than 50 years older than Bo."
  expect told(:parent, woman("Bea", 70), "Mom") == "Mom already has a mother."
  expect told(:spouse, man("Bo", 48), "Ada")
    == "Ada and Bo would be partners, but are over 20 years apart."
  expect told(:second_spouse, man("Bo", 70), "Gran")
    == "Gran needs a first marriage before a second."
  expect told(:spouse, man("Bo", 50), "Dad") == "Dad is already married."
  expect told(:second_spouse, man("Bo", 50), "Mom") == "Mom has already married twice."
  expect told(:spouse, man("Bo", 20), "Ada") == "Bo is under 21, and too young to marry."
  expect told(:child, man("Bo", 5), "Mom")
    == "Ada and Bo would be siblings, but are over 20 years apart. Step is more than 50 years older than Bo."
}

test "a card that's refused always gets a reason" (seed: u32, size: u8) {
  var dealer = Dealer(seed, "")
  player = Player { tree: sprawl(seed, size: 3 + size % 14), goals: [] }
  card = dealer.deck()[0]
  plan = Plan(player, card, :third, [])
  for id in 0..player.tree.people.size { expect outlook(plan, id).ends_with(".") }
}

test "twins are announced together" {
  card = Card { role: :child, guest: man("Bo", 20), twin: man("Cy", 20) }
  var player = blended()
  expect last_pick_news(player) is none
  player.last_pick = Pick { card, is_seated: false }
  expect last_pick_news(player) == "Bo and Cy stayed home."
  player.tree = attach(player.tree, card, Spot { anchor: 3 })
  player.last_pick = Pick { card, is_seated: true }
  expect last_pick_news(player) == "Bo and Cy joined as half brothers."
  player.last_pick = Pick { card, is_seated: true, sent_home: [woman("Di", 5), man("Ed", 7)] }
  expect last_pick_news(player)
    == "Bo and Cy joined as half brothers. Di and Ed were sent home to make room."
}

fn told_without(going: [Str], card: Card, name: Str) -> Text {
  outlook(holding(card, going, full_house()), id_of(full_house(), name))
}

test "an offer that makes room gives the net change, and any goal that it loses" {
  expect told_without(["Gran"], ned, "Gus")
    == "Ned would be your first cousin (+9, Cousin Club 4 of 4)."
  expect told_without(["Dot"], ned, "Gus") == "Ned would be your first cousin (0)."
  expect told_without(["Carl"], ned, "Bea")
    == "Ned would be your first cousin (0, Cousin Club 4 of 4, Plus-Ones lost)."
  expect told_without(["Carl"], ned, "Ada") == "Ned would be your son (−9, Plus-Ones lost)."
  expect told_without(["Carl"], rex, "Bea") == "Rex would be your aunt's husband (0)."
  expect told_without(["Gran", "Max"], twins, "Hank")
    == "Tim and Tia would be your half brother and half sister (+5)."
}

test "a card's figure is the best that's still possible" {
  expect prospect(holding(ned, [], full_house()).options).map(figure) == "★ up to +9"
}

test "anyone who isn't offered gets a reason" {
  for name in ["Ada", "Mom", "Dad"] {
    expect told_without([], ned, name) == "You and your parents can't go home."
  }

  expect told_without([], ned, "Bea") == "Bea can't go, as Carl's only link to you."
  expect told_without([], ned, "Jude") == "Jude can't go, as Kim's only link to you."
  expect told_without([], ned, "Hank")
    == "Hank can't go, as a second spouse who has a child with Mom."
  expect told_without(["Gran"], twins, "Kim")
    == "Kim can't go, as the first spouse of Jude, who has remarried."
  expect told_without(["Gran"], ned, "Gran") == "They're going home. Choose someone who stays."
  expect told_without(["Gran"], ned, "Ivy")
    == "Ivy would have to be at least 18 years older than Ned."
  beau = Card { role: :spouse, guest: man("Beau", 80) }
  expect told_without([], beau, "Gran") == "If Gran went home, there'd be no place for Beau."
}

test "each step is named, and nobody is asked to go while there are seats" {
  expect step(holding(twins, [], full_house())) == "Who goes home? 1 of 2"
  expect step(holding(twins, ["Gran"], full_house())) == "Who goes home? 2 of 2"
  expect step(holding(twins, ["Gran", "Max"], full_house())) == "Now attach the card"
  fifteen = sent_home(full_house(), ["Max"])
  expect step(holding(twins, [], fifteen)) == "Who goes home?"
  expect step(holding(twins, ["Gran"], fifteen)) == "Now attach the card"
  roomy = holding(twins, [], sent_home(fifteen, ["Gran"]))
  expect step(roomy) is none and not roomy.needs_room()
}

test "a warning says which choices would lose a met goal" {
  expect warnings(holding(ned, [], full_house()))
    == ["Plus-Ones would be lost if you choose Carl or Lou."]
  expect told_without([], ned, "Carl")
    == "Carl would go home to make room (★ up to 0, Plus-Ones lost)."
  expect warnings(holding(ned, ["Carl"], full_house())) == ["Plus-Ones would be lost."]
  expect warnings(holding(ned, ["Gran"], full_house())) == []
  expect warnings(holding(rex, [], full_house())) == []
  expect warnings(holding(rex, ["Carl"], full_house())) == []
}

test "a loss that depends on the place is told when the place is chosen" {
  var tree = sent_home(full_house(), ["Gran"])
  join(edit tree, woman("Una", 20), :child, "Gus")
  expect warnings(holding(ned, [], tree)).size == 1
  expect warnings(holding(twins, ["Dot", "Lou"], tree))
    == ["Cousin Club would be lost if you choose Mom, Dad or Hank.", "Plus-Ones would be lost."]
  expect warnings(holding(ned, ["Dot"], tree))
    == ["Cousin Club would be lost unless you choose Bea, Carl or Gus."]
}
