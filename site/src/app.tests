// Playing cards on the page, and what it then shows.
import test_tabs { BrowserTab, css, open_tab }
import ./game_helpers { saved_game, thirteen_picks }
import ./page_helpers { card, choose, pack, person, play, prompt, resume, start }

with test_tabs

test "a family starts as you and your parents, with a pack to pick from" {
  tab = start()
  expect tab.texts(css(".person .name")) == ["Robin, 27", "Flo, 49", "Leo, 51"]
  expect tab.texts(css(".person .label")) == ["you", "mother", "father"]
  expect pack(tab) == ["Thea", "Kenji", "Jonas", "Rufus", "Eli", "Pablo"]
  expect tab.texts(css("#hand .age")) == ["41", "40", "52", "79", "37", "22"]
  expect tab.texts(css("#hand .role"))[..2]
    == ["Somebody's second wife", "Somebody's second husband"]
  expect tab.texts(css("#hand .worth")) == ["+1", "+1", "No place", "★ +1", "+2", "+1"]
}

test "README.md's first game goes as it says" {
  tab = start()
  tab.click(card("Rufus"))
  expect prompt(tab) == "Whose father is Rufus? Choose someone with a green ring."
  choose(tab, ["Flo"])
  expect prompt(tab) == "Rufus joined as grandfather. Pick a card from this pack."
  expect tab.texts(css("#total, .goals li:last-child :is(.title, .steps)"))
    == ["1 point", "Spoiled Rotten", "1 of 3"]
  play(tab, ["Rex to Flo"])
  expect prompt(tab) == "Rex joined as brother. Pick a card from this pack."
  expect tab.texts(css("#total")) == ["2 points"]
}

test "a card shows where it fits and for how much, and then joins the tree" {
  tab = start()
  tab.click(card("Eli"))
  expect prompt(tab) == "Whose brother is Eli? Choose someone with a green ring."
  expect tab.texts(css(".gain")) == ["+2", "+2"]
  tab.hover(person("Leo"))
  expect prompt(tab) == "Eli would be your uncle (+2)."
  tab.click(person("Leo"))
  expect tab.texts(css(".person .label")) == ["you", "mother", "father", "uncle"]
  expect prompt(tab) == "Eli joined as uncle. Pick a card from this pack."
  expect pack(tab).size == 5 and tab.count(css(".gain")) == 0
}

test "choosing someone whom the card doesn't fit says why, and keeps the card" {
  tab = start()
  tab.click(card("Pablo"))
  expect tab.texts(css(".open .name")) == ["Robin, 27"]
  tab.click(person("Flo"))
  expect prompt(tab) == "Flo and Pablo would be siblings, but are over 20 years apart."
  expect pack(tab).size == 6 and tab.attribute(card("Pablo"), "aria-pressed") == "true"
}

test "a card that fits nowhere can be discarded" {
  tab = start()
  tab.click(card("Jonas"))
  expect prompt(tab) == "There's no place for Jonas. Choose anyone to see why, or discard."
  tab.click("Discard")
  expect prompt(tab) == "Jonas stayed home. Pick a card from this pack."
  expect tab.count(css(".person")) == 3 and pack(tab).size == 5
}

test "a card is put down by a second click or by Escape, and then nobody can be chosen" {
  tab = start()
  tab.click(card("Eli"))
  tab.click(card("Eli"))
  tab.click(person("Leo"))
  tab.click(card("Eli"))
  tab.press("escape")
  tab.click(person("Leo"))
  expect pack(tab).size == 6 and tab.is_disabled("Discard")
}

test "a double click plays one card" {
  tab = start()
  tab.click(card("Eli"))
  tab.double_click(person("Leo"))
  expect pack(tab).size == 5 and tab.count(css(".person")) == 4
}

test "a card can be played from the keyboard" {
  tab = start()
  tab.press_in(card("Rufus"), "enter")
  tab.focus(person("Flo"))
  expect prompt(tab) == "Rufus would be your grandfather (+1, Spoiled Rotten 1 of 3)."
  tab.press("enter")
  expect tab.count(css(".person")) == 4 and tab.is_focused(css("#hand"))
}

test "a child of someone who married twice needs a marriage, and the question can be canceled" {
  tab = start(thirteen_picks[..6])
  expect tab.texts(css("#hand .worth")).last() == "★ up to +4"
  tab.click(card("Vik"))
  tab.click(person("Flo"))
  expect tab.texts(css(".couple span")) == [
    "Your brother (+1, Not Smiling 3 of 4)",
    "Your half brother (+4, Not Smiling 3 of 4, Better Halves 1 of 3)",
  ]
  tab.click("Cancel")
  expect tab.count(css(".person")) == 9
  tab.click(person("Flo"))
  tab.click("Flo and Kenji")
  expect tab.texts(css(".person .label")).last() == "half brother"
}

test "the score, the seats and the goals follow the tree" {
  tab = start()
  expect tab.texts(css("#total, #seats")) == ["0 points", "13 seats left"]
  expect tab.texts(css(".goals .steps")) == ["0 of 4", "0 of 3", "0 of 3"]
  expect tab.texts(css(".goals .hint"))[2] == "Give your parents parents."
  play(tab, thirteen_picks[..10])

  // Three grandparents, two siblings and a stepfather score 6, two half siblings 8, an aunt 2 and a
  // cousin 3. The grandparents' goal adds 9.
  expect tab.texts(css("#total, #seats")) == ["28 points", "3 seats left"]
  expect tab.count(css(".chair.taken")) == 13 and tab.count(css(".chair")) == 16
  expect tab.texts(css(".goals .steps")) == ["3 of 4", "2 of 3", "3 of 3"]
  expect tab.texts(css(".goals .reward")) == ["+9", "+5", "✓ +9"]
  expect tab.texts(css(".goals .counted"))
    == ["Rex, Anika, Vik", "Vik, Elena", "Rufus, June, Tomas"]
  expect tab.count(css(".meter .filled")) == 8
}

test "the pack goes to the rival that the page names" {
  tab = start()
  expect tab.texts(css("#turn")) == ["Round 1 of 3 · Pick 1 of 5 · Passing to Hana"]
  play(tab, thirteen_picks[..2])
  expect tab.texts(css(".rival .news"))[0] == "Thea joined as stepmother."
  play(tab, thirteen_picks[2..4])
  expect tab.texts(css("#turn")) == ["Round 1 of 3 · Pick 5 of 5 · The other card is thrown away"]
  play(tab, thirteen_picks[4..5])
  expect tab.texts(css("#turn")) == ["Round 2 of 3 · Pick 1 of 5 · Passing to Theo"]
}

test "the rivals' goals, and the points for them, stay secret" {
  tab = start(thirteen_picks[..10])

  // Theo has met The Outlaws by now, which is worth 8 more.
  expect tab.texts(css(".rival .tally"))
    == ["Hana 25 points showing, 2 seats left", "Theo 15 points showing, 2 seats left"]
  expect tab.texts(css(".goals .title")) == ["Not Smiling", "Better Halves", "Spoiled Rotten"]
}

test "a rival's tree can be looked at, but not played on" {
  tab = start(thirteen_picks[..1])
  tab.click(card("Finn"))
  tab.click("Hana's family")
  expect tab.texts(css(".person .label")) == ["your rival", "mother", "father", "sister", "brother"]
  tab.click(person("Tess"))
  expect pack(tab).size == 5
  tab.click(card("Finn"))
  expect tab.texts(css(".person .name"))[0] == "Robin, 27"
}

test "the rules state the age gap and the points, and leave the game as it was" {
  tab = start()
  tab.click(card("Eli"))
  tab.click("How to play")
  expect tab.is_visible("A parent is 18 to 50 years older than each child.")
  expect tab.texts(css("dialog .key li"))
    == ["4 Half sibling", "3 Cousin", "2 Aunt or uncle", "2 Niece or nephew", "1 Anyone else"]
  tab.click("Got it")
  expect tab.count(css("dialog")) == 0 and tab.attribute(card("Eli"), "aria-pressed") == "true"
}

test "the tree's lines join the people that they should" {
  tab = start(thirteen_picks[..1])

  // Rufus is right above his daughter Flo, and Robin hangs from between Flo and Leo.
  places =
    ["Rufus", "Flo", "Leo", "Robin"].map(name => tab.attribute(person(name), "style") else "")
  expect places == [
    "transform: translate(-60px, -173px);",
    "transform: translate(-60px, -27px);",
    "transform: translate(60px, -27px);",
    "transform: translate(0px, 119px);",
  ]
  expect tab.attribute(css(".marriage"), "d") == "M-60 -27H60"
  expect [1, 2].map(at => tab.attribute(css(".descent:nth-of-type({at})"), "d") else "")
    == ["M0 72H0M0 -21V72M0 72V85", "M-60 -74H-60M-60 -89V-74M-60 -74V-61"]
}

test "random clicking and reloading breaks nothing" {
  set_time_limit(120s)
  tab = start(thirteen_picks[..6])
  tab.run_random_steps(60)
}

test "someone who married twice is marked with the better of their two marriages" {
  tab = start(thirteen_picks[..10])
  tab.click(card("Luca"))
  expect tab.texts(css(".open .name"))
    == ["Robin, 27", "Flo, 49", "Leo, 51", "Kenji, 40", "Maeve, 51", "Hazel, 29"]
  expect tab.texts(css(".gain")) == ["+1", "★+9", "+1", "★+9", "+3", "+3"]
}

fn starred(tab: BrowserTab) -> List<Text> { tab.texts(css(".standing li:has(.star) .title")) }

test "a held card stars each goal that it could advance, until it's put down or played" {
  tab = open_tab("/")
  resume(tab, saved_game(46335))
  expect tab.texts(css(".goals .title")).sorted() == ["Aunt Hill", "Cousin Club", "The Old Guard"]
  expect starred(tab) == []
  sister = css("#hand [aria-label$=\", 66, somebody's sister\"]")
  tab.click(sister)
  expect starred(tab).sorted() == ["Aunt Hill", "The Old Guard"]

  // She can't be Robin's sister, and asking why leaves the stars as they are.
  tab.press_in(person("Robin"), "enter")
  expect starred(tab).size == 2
  tab.press("escape")
  expect starred(tab) == []
  tab.click(sister)
  tab.press_in(css(".person[aria-label$=', mother']"), "enter")
  expect pack(tab).size == 5 and starred(tab) == []
}
