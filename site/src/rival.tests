import ./cards { Spot }
import ./deck { Dealer }
import ./helpers { Growth, clan, grow, join, man, trio, woman }

const pack: List<Card> = [
  Card { role: :parent, guest: woman("Gran", 75) },
  Card { role: :sibling, guest: man("Unc", 50) },
  Card { role: :child, guest: man("Tot", 3) },
]

test "rivals with different goals take different cards from one pack" {
  expect choose(trio(), [:grandparents], pack, 15).card == 0
  expect choose(trio(), [:children], pack, 15) == Move { card: 2, spot: Spot { anchor: you } }
}

test "a rival lays the groundwork for a goal that no card advances yet" {
  expect choose(trio(), [:forebear], pack, 15).card == 0
}

test "a rival would rather advance a goal than score more points" {
  var tree = trio()
  join(edit tree, woman("Aunt", 40), :sibling, "Mom")

  // Tot would be a cousin, for 3 points, and Gran scores only 1.
  expect choose(tree, [:elders], pack, 15).card == 0
  expect choose(tree, [:twins], pack, 15) == Move { card: 2, spot: Spot { anchor: 3 } }
}

test "a rival saves a seat early on, and fills it at the end" {
  expect choose(trio(), [:twins], pack[..1], 15).spot is none
  expect choose(trio(), [:twins], pack[..1], 13).spot is not none
}

expect choose(clan(), [:children], pack, 5) == Move { card: 0 }

test "a rival gets as far toward a goal as the pack allows" (
  steps: List<Growth>,
  goal: Goal,
  deal: u16,
) {
  tree = grow(steps)
  var dealer = Dealer(deal, "")
  dealt = dealer.deck()[..6]
  move = choose(tree, [goal], dealt, 10)
  chosen = if move.spot is some(spot) { cards.attach(tree, dealt[move.card], spot) } else { tree }
  for card in dealt {
    for other in placements(tree, card) {
      expect score(chosen, [goal]).goals[0].steps() >= score(other.grown, [goal]).goals[0].steps()
    }
  }
}
