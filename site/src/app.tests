import test_tabs { BrowserTab, css, open_tab }
import ./game_helpers { saved_game, thirteen_picks }
import ./page_helpers { card, discard, finished, pack, person, play, prompt, resume, start }
import ./record { Record }

with test_tabs

test "a family starts as you and your parents, with a pack to pick from" {
  tab = start()
  expect tab.texts(css(".person .name")) == ["Robin, 27", "Flo, 49", "Leo, 51"]
  expect tab.texts(css(".person .label")) == ["you", "mother", "father"]
  expect pack(tab) == ["Thea", "Kenji", "Jonas", "Rufus", "Eli", "Pablo"]
  expect tab.texts(css("#hand .age")) == ["41", "40", "52", "79", "37", "22"]
  expect tab.texts(css("#hand .role"))[..2]
    == ["Somebody's second wife", "Somebody's second husband"]
  expect tab.texts(css("#hand .worth")) == ["+1", "+1", "No place", "★ +1", "+2", "+1"]
}

test "a card shows where it fits and for how much, and then joins the tree" {
  tab = start()
  tab.click(card("Eli"))
  expect prompt(tab) == "Whose brother is Eli? Choose someone with a green ring."
  expect tab.texts(css(".gain")) == ["+2", "+2"]
  tab.hover(person("Leo"))
  expect prompt(tab) == "Eli would be your uncle (+2)."
  tab.click(person("Leo"))
  expect tab.texts(css(".person .label")) == ["you", "mother", "father", "uncle"]
  expect prompt(tab) == "Eli joined as uncle. Pick a card from this pack."
  expect pack(tab).size == 5 and tab.count(css(".gain")) == 0
}

test "choosing someone whom the card doesn't fit says why, and keeps the card" {
  tab = start()
  tab.click(card("Pablo"))
  expect tab.texts(css(".open .name")) == ["Robin, 27"]
  tab.click(person("Flo"))
  expect prompt(tab) == "Flo and Pablo would be siblings, but are over 20 years apart."
  expect pack(tab).size == 6 and tab.attribute(card("Pablo"), "aria-pressed") == "true"
}

test "a card that fits nowhere can be discarded" {
  tab = start()
  tab.click(card("Jonas"))
  expect prompt(tab) == "There's no place for Jonas. Choose anyone to see why, or discard."
  tab.click("Discard")
  expect prompt(tab) == "Jonas stayed home. Pick a card from this pack."
  expect tab.count(css(".person")) == 3 and pack(tab).size == 5
}

test "a card is put down by a second click or by Escape, and then nobody can be chosen" {
  tab = start()
  tab.click(card("Eli"))
  tab.click(card("Eli"))
  tab.click(person("Leo"))
  tab.click(card("Eli"))
  tab.press("escape")
  tab.click(person("Leo"))
  expect pack(tab).size == 6 and tab.is_disabled("Discard")
}

test "a double click plays one card" {
  tab = start()
  tab.click(card("Eli"))
  tab.double_click(person("Leo"))
  expect pack(tab).size == 5 and tab.count(css(".person")) == 4
}

test "a card can be played from the keyboard" {
  tab = start()
  tab.press_in(card("Rufus"), "enter")
  tab.focus(person("Flo"))
  expect prompt(tab) == "Rufus would be your grandfather (+1, Spoiled Rotten 1 of 3)."
  tab.press("enter")
  expect tab.count(css(".person")) == 4 and tab.is_focused(css("#hand"))
}

test "a child of someone who married twice needs a marriage, and the question can be canceled" {
  tab = start(thirteen_picks[..6])
  expect tab.texts(css("#hand .worth")).last() == "★ up to +4"
  tab.click(card("Vik"))
  tab.click(person("Flo"))
  expect tab.texts(css(".couple span")) == [
    "Your brother (+1, Not Smiling 3 of 4)",
    "Your half brother (+4, Not Smiling 3 of 4, Better Halves 1 of 3)",
  ]
  tab.click("Cancel")
  expect tab.count(css(".person")) == 9
  tab.click(person("Flo"))
  tab.click("Flo and Kenji")
  expect tab.texts(css(".person .label")).last() == "half brother"
}

test "the score, the seats and the goals follow the tree" {
  tab = start()
  expect tab.texts(css("#total, #seats")) == ["0 points", "13 seats left"]
  expect tab.texts(css(".goals .steps")) == ["0 of 4", "0 of 3", "0 of 3"]
  expect tab.texts(css(".goals .hint"))[2] == "Give your parents parents."
  play(tab, thirteen_picks[..10])

  // Three grandparents, two siblings and a stepfather score 6, two half siblings 8, an aunt 2 and a
  // cousin 3. The grandparents' goal adds 9.
  expect tab.texts(css("#total, #seats")) == ["28 points", "3 seats left"]
  expect tab.count(css(".chair.taken")) == 13 and tab.count(css(".chair")) == 16
  expect tab.texts(css(".goals .steps")) == ["3 of 4", "2 of 3", "3 of 3"]
  expect tab.texts(css(".goals .reward")) == ["+9", "+5", "✓ +9"]
  expect tab.texts(css(".goals .counted"))
    == ["Rex, Anika, Vik", "Vik, Elena", "Rufus, June, Tomas"]
  expect tab.count(css(".meter .filled")) == 8
}

test "the pack goes to the rival that the page names" {
  tab = start()
  expect tab.texts(css("#turn")) == ["Round 1 of 3 · Pick 1 of 5 · Passing to Hana"]
  play(tab, thirteen_picks[..2])
  expect tab.texts(css(".rival .news"))[0] == "Thea joined as stepmother."
  play(tab, thirteen_picks[2..4])
  expect tab.texts(css("#turn")) == ["Round 1 of 3 · Pick 5 of 5 · The other card is thrown away"]
  play(tab, thirteen_picks[4..5])
  expect tab.texts(css("#turn")) == ["Round 2 of 3 · Pick 1 of 5 · Passing to Theo"]
}

test "the rivals' goals, and the points for them, stay secret" {
  tab = start(thirteen_picks[..10])

  // Theo has met The Outlaws by now, which is worth 8 more.
  expect tab.texts(css(".rival .tally"))
    == ["Hana 25 points showing, 2 seats left", "Theo 15 points showing, 2 seats left"]
  expect tab.texts(css(".goals .title")) == ["Not Smiling", "Better Halves", "Spoiled Rotten"]
}

test "a rival's tree can be looked at, but not played on" {
  tab = start(thirteen_picks[..1])
  tab.click(card("Finn"))
  tab.click("Hana's family")
  expect tab.texts(css(".person .label")) == ["your rival", "mother", "father", "sister", "brother"]
  tab.click(person("Tess"))
  expect pack(tab).size == 5
  tab.click(card("Finn"))
  expect tab.texts(css(".person .name"))[0] == "Robin, 27"
}

test "the photograph labels everyone with their relationship to you" {
  tab = finished()
  names = tab.texts(css(".placard .name"))
  labels = tab.texts(css(".placard .label"))
  expect List.filled_by(16, at => "{names[at]}: {labels[at]}").sorted() == [
    "Anika, 17: sister",
    "Elena, 11: half sister",
    "Flo, 49: mother",
    "Hazel, 29: first cousin",
    "June, 76: grandmother",
    "Kenji, 40: stepfather",
    "Leo, 51: father",
    "Maeve, 51: aunt",
    "Mina, 19: half sister",
    "Nadia, 12: half sister",
    "Noor, 27: first cousin",
    "Rex, 14: brother",
    "Robin, 27: you",
    "Rufus, 79: grandfather",
    "Tomas, 77: grandfather",
    "Vik, 13: half brother",
  ]
}

test "the results rank the players, and add up each family's points" {
  tab = finished()
  expect tab.texts(css("#verdict")) == ["You win with 53 points!"]
  expect tab.texts(css("tbody td"))
    == ["You", "30", "23", "53", "Hana", "30", "18", "48", "Theo", "25", "15", "40"]
  expect tab.texts(css(".relatives li"))
    == ["Half sibling × 4 +16", "Cousin × 2 +6", "Aunt or uncle × 1 +2", "Anyone else × 6 +6"]
  expect tab.texts(css(".goals .reward")) == ["✓ +9", "✓ +5", "✓ +9"]
}

test "each rival poses too, and their goals are revealed" {
  tab = finished()
  tab.click("Theo's family")
  expect tab.is_visible("Theo and family") and tab.count(css(".placard")) == 16
  expect tab.texts(css(".placard .label")).has("your rival")
  expect tab.texts(css(".goals .title")) == ["Who Is That?", "The Kids' Table", "The Outlaws"]
  expect tab.texts(css(".goals .reward")) == ["+11", "✓ +7", "✓ +8"]
  tab.click("Tree")
  expect tab.texts(css(".person .name"))[..3] == ["Theo, 27", "Greta, 49", "Basil, 51"]
}

test "a player who seats nobody poses among empty chairs, and loses" {
  tab = start()
  discard(tab, 15)
  expect tab.count(css(".seat")) == 16 and tab.count(css(".sent-home")) == 0
  expect tab.texts(css(".placard .label")) == ["mother", "you", "father"]
  expect tab.texts(css("tbody td"))[8..] == ["You", "0", "0", "0"]
  winner = tab.texts(css("tbody td"))
  expect tab.texts(css("#verdict")) == ["{winner[0]} wins with {winner[3]} points!"]
}

test "another take changes the picture, and not who is in it" {
  tab = finished()
  (names, wall) = (tab.texts(css(".placard")), tab.attribute(css("stop:first-child"), "stop-color"))
  tab.click("Take another")
  expect tab.texts(css(".placard")) == names
  expect tab.attribute(css("stop:first-child"), "stop-color") != wall
}

test "the rules state the age gap and the points, and leave the game as it was" {
  tab = start()
  tab.click(card("Eli"))
  tab.click("How to play")
  expect tab.is_visible("A parent is 18 to 50 years older than each child.")
  expect tab.texts(css("dialog .key li"))
    == ["4 Half sibling", "3 Cousin", "2 Aunt or uncle", "2 Niece or nephew", "1 Anyone else"]
  tab.click("Got it")
  expect tab.count(css("dialog")) == 0 and tab.attribute(card("Eli"), "aria-pressed") == "true"
}

test "the tree's lines join the people that they should" {
  tab = start(thirteen_picks[..1])

  // Rufus is right above his daughter Flo, and Robin hangs from between Flo and Leo.
  places =
    ["Rufus", "Flo", "Leo", "Robin"].map(name => tab.attribute(person(name), "style") else "")
  expect places == [
    "transform: translate(-60px, -173px);",
    "transform: translate(-60px, -27px);",
    "transform: translate(60px, -27px);",
    "transform: translate(0px, 119px);",
  ]
  expect tab.attribute(css(".marriage"), "d") == "M-60 -27H60"
  expect [1, 2].map(at => tab.attribute(css(".descent:nth-of-type({at})"), "d") else "")
    == ["M0 72H0M0 -21V72M0 72V85", "M-60 -74H-60M-60 -89V-74M-60 -74V-61"]
}

test "random clicking and reloading breaks nothing" {
  set_time_limit(120s)
  tab = start(thirteen_picks[..6])
  tab.run_random_steps(60)
}

test "someone who married twice is marked with the better of their two marriages" {
  tab = start(thirteen_picks[..10])
  tab.click(card("Luca"))
  expect tab.texts(css(".open .name"))
    == ["Robin, 27", "Flo, 49", "Leo, 51", "Kenji, 40", "Maeve, 51", "Hazel, 29"]
  expect tab.texts(css(".gain")) == ["+1", "★+9", "+1", "★+9", "+3", "+3"]
}

test "people look the same in the photograph as in the tree" {
  tab = finished()
  sweater = "path[d^='M-56 128']"
  posed = [1, 2, 3, 4, 5].map(at => {
    seat = "#photo > .seat:nth-last-of-type({at})"
    (tab.texts(css("{seat} .name"))[0], tab.attribute(css("{seat} {sweater}"), "fill"))
  })

  tab.click("Tree")
  for (name, color) in posed {
    expect tab.attribute(css(".person[aria-label^='{name},'] {sweater}"), "fill") == color
  }
}

fn hint_for(tab: BrowserTab, title: Str) -> Text {
  at = tab.texts(css(".goals .title")).find(title) else panic("{title} isn't a goal")
  tab.texts(css(".goals li:nth-child({at + 1}) .hint")).join("")
}

test "Living History's hint doesn't ask for a grandparent once there is one" {
  tab = open_tab("/")
  resume(tab, saved_game(18))
  expect hint_for(tab, "Living History") == "A grandparent has to come first."
  resume(tab, saved_game(18, ["Amara to Zora"]))
  expect tab.texts(css(".person .name")).last() == "Amara, 75"
  expect hint_for(tab, "Living History") == "Give Amara a parent."
}

test "Living History's hint asks for a younger grandparent, if no card could be a parent for yours" {
  tab = open_tab("/")
  resume(tab, saved_game(6, ["Jude to Hazel"]))
  expect hint_for(tab, "Living History") == "Give Jude a parent."
  resume(tab, saved_game(6, ["Amir to Hazel"]))
  expect tab.texts(css(".person .name")).last() == "Amir, 97"
  expect hint_for(tab, "Living History") == "A younger grandparent has to come first."
}

test "at 44, no hint asks for a grandparent's parent or sibling" {
  tab = open_tab("/")
  resume(tab, saved_game(6, age: 43))
  expect hint_for(tab, "Living History") == "A grandparent has to come first."
  expect hint_for(tab, "The Old Guard") == "Add grandparents, and then their siblings."
  resume(tab, saved_game(6, age: 44))
  expect hint_for(tab, "Living History") == "This goal can't be met at your age."
  expect hint_for(tab, "The Old Guard") == "Give your parents parents."
}

test "Little Uncle's hint doesn't suggest a baby for a mother of 63" {
  tab = open_tab("/")
  resume(tab, saved_game(20))
  expect hint_for(tab, "Little Uncle") == "A late baby for a parent's second marriage helps."
  resume(tab, saved_game(20, age: 45))
  expect hint_for(tab, "Little Uncle") == "Give a girl a younger uncle."
  resume(tab, Record { ..saved_game(20, age: 45), sex: :male })
  expect hint_for(tab, "Little Uncle")
    == "Give Robin a brother of 26 or under, and then a daughter who's older than he is."
}

test "The Fun One's hint doesn't ask for a grown-up sister once there is one" {
  tab = open_tab("/")
  resume(tab, saved_game(642))
  expect hint_for(tab, "The Fun One").starts_with("You'll need a grown-up brother or sister")
  resume(tab, saved_game(642, ["June to Robin"]))
  expect tab.texts(css(".person .name")).last() == "June, 30"
  expect hint_for(tab, "The Fun One") == "Give June children."
}

fn starred(tab: BrowserTab) -> List<Text> { tab.texts(css(".standing li:has(.star) .title")) }

test "a held card stars each goal that it could advance, until it's put down or played" {
  tab = open_tab("/")
  resume(tab, saved_game(46335))
  expect tab.texts(css(".goals .title")).sorted() == ["Aunt Hill", "Cousin Club", "The Old Guard"]
  expect starred(tab) == []
  sister = css("#hand [aria-label$=\", 66, somebody's sister\"]")
  tab.click(sister)
  expect starred(tab).sorted() == ["Aunt Hill", "The Old Guard"]

  // She can't be Robin's sister, and asking why leaves the stars as they are.
  tab.press_in(person("Robin"), "enter")
  expect starred(tab).size == 2
  tab.press("escape")
  expect starred(tab) == []
  tab.click(sister)
  tab.press_in(css(".person[aria-label$=', mother']"), "enter")
  expect pack(tab).size == 5 and starred(tab) == []
}
