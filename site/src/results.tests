import test_tabs { css }
import ./cards { Move }
import ./helpers { woman }
import ./page_helpers { discard, finished, start }

test "a tie names everyone who shares it" {
  var game = Game(7, woman("Ada", 27), edition: :third)
  expect verdict(game) == "Everyone ties with 0 points!"
  while not game.is_over() { game.play(Move { card: 0 }) }
  expect verdict(game)
    == "{game.players[1].name()} and {game.players[2].name()} tie with 44 points!"
}

test "the photograph labels everyone with their relationship to you" with test_tabs {
  tab = finished()
  names = tab.texts(css(".placard .name"))
  labels = tab.texts(css(".placard .label"))
  expect List.filled_by(16, at => "{names[at]}: {labels[at]}").sorted() == [
    "Anika, 17: sister",
    "Elena, 11: half sister",
    "Flo, 49: mother",
    "Hazel, 29: first cousin",
    "June, 76: grandmother",
    "Kenji, 40: stepfather",
    "Leo, 51: father",
    "Maeve, 51: aunt",
    "Mina, 19: half sister",
    "Nadia, 12: half sister",
    "Noor, 27: first cousin",
    "Rex, 14: brother",
    "Robin, 27: you",
    "Rufus, 79: grandfather",
    "Tomas, 77: grandfather",
    "Vik, 13: half brother",
  ]
}

test "the results rank the players, and add up each family's points" with test_tabs {
  tab = finished()
  expect tab.texts(css("#verdict")) == ["You win with 53 points!"]
  expect tab.texts(css("tbody td"))
    == ["You", "30", "23", "53", "Hana", "30", "18", "48", "Theo", "25", "15", "40"]
  expect tab.texts(css(".relatives li"))
    == ["Half sibling × 4 +16", "Cousin × 2 +6", "Aunt or uncle × 1 +2", "Anyone else × 6 +6"]
  expect tab.texts(css(".goals .reward")) == ["✓ +9", "✓ +5", "✓ +9"]
}

test "each rival poses too, and their goals are revealed" with test_tabs {
  tab = finished()
  tab.click("Theo's family")
  expect tab.is_visible("Theo and family") and tab.count(css(".placard")) == 16
  expect tab.texts(css(".placard .label")).has("your rival")
  expect tab.texts(css(".goals .title")) == ["Who Is That?", "The Kids' Table", "The Outlaws"]
  expect tab.texts(css(".goals .reward")) == ["+11", "✓ +7", "✓ +8"]
  tab.click("Tree")
  expect tab.texts(css(".person .name"))[..3] == ["Theo, 27", "Greta, 49", "Basil, 51"]
}

test "a player who seats nobody poses among empty chairs, and loses" with test_tabs {
  tab = start()
  discard(tab, 15)
  expect tab.count(css(".seat")) == 16 and tab.count(css(".sent-home")) == 0
  expect tab.texts(css(".placard .label")) == ["mother", "you", "father"]
  expect tab.texts(css("tbody td"))[8..] == ["You", "0", "0", "0"]
  winner = tab.texts(css("tbody td"))
  expect tab.texts(css("#verdict")) == ["{winner[0]} wins with {winner[3]} points!"]
}

test "another take changes the picture, and not who is in it" with test_tabs {
  tab = finished()
  (names, wall) = (tab.texts(css(".placard")), tab.attribute(css("stop:first-child"), "stop-color"))
  tab.click("Take another")
  expect tab.texts(css(".placard")) == names
  expect tab.attribute(css("stop:first-child"), "stop-color") != wall
}

test "people look the same in the photograph as in the tree" with test_tabs {
  tab = finished()
  sweater = "path[d^='M-56 128']"
  posed = [1, 2, 3, 4, 5].map(at => {
    seat = "#photo > .seat:nth-last-of-type({at})"
    (tab.texts(css("{seat} .name"))[0], tab.attribute(css("{seat} {sweater}"), "fill"))
  })

  tab.click("Tree")
  for (name, color) in posed {
    expect tab.attribute(css(".person[aria-label^='{name},'] {sweater}"), "fill") == color
  }
}
