// The first screen, and the game that its name, age, face and deal begin.
import test_tabs { BoundingBox, BrowserTab, css, open_tab }
import ./game_helpers { thirteen_picks }
import ./page_helpers {
  card, choose, deal_game, discard, is_inside, on_phone, pack, person, play, prompt, start,
}

with test_tabs

const age_note = "The deck suits age 27 best."

const age_refusal =
  "An age is a whole number from 8 to 60. Leave it blank for 27, which the deck suits best."

fn in_tree(tab: BrowserTab) -> List<Text> { tab.texts(css(".person .name")) }

fn goal_counts(tab: BrowserTab) -> List<Text> {
  tab.texts(css(".goals .title, .goals .steps")).chunks(2).map(goal => goal.join(" "))
}

const first_pack_of_deal_2: List<Text> = ["Maeve", "Tariq & Eli", "Sami", "Yuki", "Otto", "Malik"]

test "a blank age means 27" {
  tab = start(deal: 2, age: each("", "  "))
  expect in_tree(tab) == ["Robin, 27", "Iris, 49", "Walt, 51"] and pack(tab) == first_pack_of_deal_2
  expect goal_counts(tab)
    == ["Who Is That? 0 of 2", "Not Smiling 0 of 4", "Second Time Lucky 0 of 3"]
}

test "at 16 you count as a teenager and score nothing, and the deal and the rivals are the same" {
  tab = start(deal: 2, age: "16")
  expect in_tree(tab) == ["Robin, 16", "Iris, 49", "Walt, 51"] and pack(tab) == first_pack_of_deal_2
  expect goal_counts(tab)
    == ["Who Is That? 0 of 2", "Not Smiling 1 of 4", "Second Time Lucky 0 of 3"]
  expect tab.texts(css("#total, .counted")) == ["0 points", "Robin"]
  for rival in ["Greta", "Finn"] {
    tab.click("{rival}'s family")
    expect in_tree(tab)[0] == "{rival}, 27"
  }
}

test "at 9 you count as a child, and a sister of 9 is your twin" {
  tab = start(deal: 1, age: "9")
  before: List<Text> = ["Seeing Double 0 of 4", "Spoiled Rotten 0 of 3", "The Kids' Table 1 of 5"]
  expect goal_counts(tab) == before
  tab.click(card("Opal"))
  tab.press_in(css(".person[aria-label$=', mother']"), "enter")
  expect goal_counts(tab)
    == ["Seeing Double 2 of 4", "Spoiled Rotten 0 of 3", "The Kids' Table 2 of 5"]
  expect tab.texts(css("#total, .counted")) == ["1 point", "Robin, Opal", "Robin, Opal"]
  tab.click("Take back")
  expect in_tree(tab)[0] == "Robin, 9" and goal_counts(tab) == before
}

test "you're too young to marry at 20" {
  tab = start(deal: 4, age: "20")
  play(tab, ["Thea to Robin"])
  expect prompt(tab) == "Robin is under 21, and too young to marry." and in_tree(tab).size == 3
}

test "you can marry at 21" {
  tab = start(deal: 4, age: "21")
  tab.click(card("Thea"))
  tab.focus(person("Robin"))
  expect prompt(tab) == "Thea would be your wife (+1, The Outlaws 1 of 5)."
  choose(tab, ["Robin"])
  expect goal_counts(tab)[2] == "The Outlaws 1 of 5" and tab.texts(css("#total")) == ["1 point"]
}

test "at 60 you have parents who are old enough" {
  expect in_tree(start(deal: 2, age: "60")) == ["Robin, 60", "Iris, 78", "Walt, 80"]
}

test "an age that isn't a whole number from 8 to 60 is refused" {
  tab = open_tab("/")
  expect tab.is_visible(age_note) and not tab.is_visible(age_refusal)
  for text in ["7", "61", "12.5", "-9", "ten", "1 2", "99999999999999999999"] {
    deal_game(tab, deal: 2, age: text)
    expect tab.is_visible(age_refusal) and tab.attribute("Your age", "aria-invalid") == "true"
    expect tab.stored(:local, "game") is none
  }

  tab.type("Your age", "8")
  expect tab.is_visible(age_note) and not tab.is_visible(age_refusal)
}

test "the youngest age begins a game, and spaces around an age don't matter" {
  (text, age) = each(("8", 8), (" 30 ", 30), ("\u{a0}45\u{3000}", 45))
  expect in_tree(start(deal: 2, age: text))[0] == "Robin, {age}"
}

// The shapes of someone's hair, body, clothes and face, apart from how they smile.
fn drawing(tab: BrowserTab, within: Str) -> List<Text?> {
  [
    tab.attribute(css("{within} > g > path:first-child"), "d"),
    tab.attribute(css("{within} > g > g:first-of-type"), "transform"),
    tab.attribute(css("{within} > g > g:first-of-type > path:first-child"), "fill"),
    tab.attribute(css("{within} > g > path:last-of-type"), "d"),
  ]
}

fn faces_shown(tab: BrowserTab) -> List<List<Text?>> {
  List.filled_by(face_count, at => drawing(tab, ".face:nth-child({at + 1}) svg"))
}

test "the faces are the age that's typed, or 27 while it's blank or wrong" {
  tab = open_tab("/")
  when_blank = faces_shown(tab)
  age = each("9", "60")
  for text in ["27", "7", "ten", ""] {
    tab.type("Your age", age)
    expect faces_shown(tab) != when_blank
    tab.type("Your age", text)
    expect faces_shown(tab) == when_blank
  }
}

test "a face is called a girl's or a boy's until 18" {
  tab = open_tab("/")
  for (age, woman, man) in [("17", "a girl", "a boy"), ("18", "a woman", "a man")] {
    tab.type("Your age", age)
    expect [woman, man].map(it => tab.count(css(".face[aria-label$=', {it}']"))) == [3, 3]
  }
}

test "a child is a child in the photograph, after a reload, and in the next game's form" {
  set_time_limit(120s)
  tab = open_tab("/")
  tab.type("Your age", "12")
  chosen = faces_shown(tab)[0]
  deal_game(tab, deal: 5, age: "12")
  play(tab, ["Arlo to Robin"])
  discard(tab, 6)
  tab.reload()
  expect in_tree(tab)[0] == "Robin, 12"
  discard(tab, 8)
  expect tab.texts(css(".placard .name")).has("Robin, 12")
  expect tab.texts(css(".roll li")).has("Robin, 12, you")

  // You're in the middle of the front row, with the face that you chose and a child's shoulders.
  in_photo = drawing(tab, "#photo > .seat:nth-last-of-type(3) [filter] > g")
  expect in_photo == chosen and (in_photo[1] else "").starts_with("scale(0.918")
  tab.click("Play again")
  expect tab.value("Your age") == "12" and faces_shown(tab)[0] == chosen
}

// The saved text and the answers are from the last build that had no ages.
test "a game that was saved without an age goes on as it was, with you at 27" {
  tab = open_tab("/")
  moves = [(3, 1, 0), (3, 1, 0), (0, 0, 0), (0, 1, 0), (0, 1, 0), (5, 2, 0), (4, 1, 1)].map(it => {
    "\{\"card\":{it.0},\"spot\":\{\"anchor\":{it.1},\"marriage\":{it.2}},\"leaving\":[]}"
  })

  opening = `{"deal":3,"name":"Ada","sex":"female","style":3836808,"moves":[`
  tab.store(
    :local,
    "game",
    opening + moves.join(",") + `],"can_take_back":true,"edition":"fourth"}`,
  )
  tab.reload()
  expect in_tree(tab) == [
    "Ada, 27", "Flo, 49", "Leo, 51", "Rufus, 79", "Rex, 14", "Anika, 17", "Kenji, 40", "June, 76",
    "Tomas, 77", "Vik, 13",
  ]
  expect pack(tab) == ["Elena", "Gita", "Nico", "Abe"]
  expect tab.texts(css("#total, .tally"))
    == ["19 points", "Hana 17 points showing, 5 seats left", "Theo 12 points showing, 5 seats left"]
  tab.click("New game")
  expect tab.value("Your age") == "27"
}

fn fits_phone(tab: BrowserTab) -> Bool {
  screen = BoundingBox { x: 0.0, y: 0.0, width: 390.0, height: 800.0 }
  parts = tab.bounding_boxes(css(".masthead, .sample, form, input, small, .primary"))
  parts.size == 9
    and parts.all(it => is_inside(it, screen))
    and not tab.overflows_horizontally(css("html"))
}

test "the first screen fits 390 by 800, even with a game to go back to and both numbers wrong" {
  set_time_limit(120s)
  tab = on_phone(390, 800, has_touch: each(true, false), has_motion: true)
  expect fits_phone(tab)
  deal_game(tab, deal: 1, age: "9")
  tab.click("New game")
  deal_game(tab, deal: 0, age: "ten")
  expect tab.count(css(".danger")) == 2 and fits_phone(tab)
}

test "a new game doesn't replace the old one until it's dealt" {
  tab = start(thirteen_picks[..2])
  tab.click("New game")
  tab.click("Back to my game")
  expect tab.count(css(".person")) == 5
  tab.click("New game")
  tab.click("Deal the cards")
  expect tab.count(css(".person")) == 3 and tab.texts(css("#deal")) != ["Deal 3"]
}

test "playing again remembers the name, and the same deal brings the same cards" {
  tab = start(name: "Ada")
  discard(tab, 15)
  tab.click("Play again")
  expect tab.value("Your name") == "Ada"
  tab.type("Deal number", " 3 ")
  tab.click("Deal the cards")
  expect pack(tab) == ["Thea", "Kenji", "Jonas", "Rufus", "Eli", "Pablo"]
  expect tab.texts(css("#deal, #total")) == ["Deal 3", "0 points"]
}

test "a blank name gets a stand-in, and a deal that isn't a number is refused" {
  tab = open_tab("/")
  for text in ["three", "0", "1000000"] {
    tab.type("Deal number", text)
    tab.click("Deal the cards")
    expect tab.is_visible("A deal is a number from 1 to 999999. Leave it blank for any deal.")
  }

  tab.type("Deal number", "")
  tab.type("Your name", "  ")
  tab.click("Deal the cards")
  expect tab.texts(css(".founder .name")) == ["Robin, 27"]
}

test "the face that's chosen is the one that's played" {
  tab = open_tab("/")
  tab.click(css(".face:nth-child(5)"))
  skin = tab.attribute(css(".face:nth-child(5) ellipse[cx='30']"), "fill")
  tab.click("Deal the cards")
  expect skin == "#9c623b" and tab.attribute(css(".founder ellipse[cx='30']"), "fill") == skin
}

test "whoever would have had your name is Sasha, whether a parent, a card or a rival" {
  tab = start(name: "Flo")
  expect in_tree(tab) == ["Flo, 27", "Sasha, 49", "Leo, 51"]
  tab.click("New game")
  deal_game(tab, name: "Eli")
  expect pack(tab) == ["Thea", "Kenji", "Jonas", "Rufus", "Sasha", "Pablo"]
  tab.click("New game")
  deal_game(tab, name: "Hana")
  expect tab.texts(css("[role=tab]")) == ["Your family", "Sasha's family", "Theo's family"]
}

test "your father counts toward The Old Guard at 46, and both parents at 47, for no points" {
  tab = start(deal: 6, age: "46")
  expect in_tree(tab) == ["Robin, 46", "Hazel, 64", "Yusuf, 66"]
  expect goal_counts(tab).has("The Old Guard 1 of 4")
  expect tab.texts(css("#total, .counted")) == ["0 points", "Yusuf"]
  tab.click("New game")
  deal_game(tab, deal: 6, age: "47")
  expect goal_counts(tab).has("The Old Guard 2 of 4")
  expect tab.texts(css("#total, .counted")) == ["0 points", "Hazel, Yusuf"]
}
