// The saved game: reloading, taking a pick back, old editions, and two tabs at once.
import test_tabs { css, open_tab }
import ./game_helpers { saved_game, thirteen_picks }
import ./page_helpers { card, deal_game, discard, pack, person, play, prompt, resume, start }

with test_tabs

test "a reload goes on with the same game" {
  tab = start(thirteen_picks[..7])
  before = tab.screen()
  tab.reload()
  expect tab.screen() == before and tab.texts(css("#total")) == ["19 points"]
}

test "a second tab follows the first, and drops a card that has been passed on" {
  first = start()
  second = open_tab("/")
  second.click(card("Eli"))
  play(first, thirteen_picks[..1])
  expect pack(second) == pack(first) and second.is_disabled("Discard")
  play(second, thirteen_picks[1..2])
  expect first.texts(css(".person .label")) == ["you", "mother", "father", "grandfather", "brother"]
}

test "a saved game that breaks the rules isn't shown" {
  tab = start()

  // This would make Rufus, who is 79, the father of someone who is 27.
  moves = `[{"card":3,"spot":{"anchor":0}}]`
  tab.store(
    :local,
    "game",
    `{"deal":3,"name":"Ada","sex":"female","style":0,"moves":` + moves + "}",
  )
  expect tab.is_visible("Deal the cards")
  tab.store(:local, "game", "not a game")
  expect tab.is_visible("Deal the cards")
}

test "the game can be played when nothing can be saved" {
  tab = open_tab("/")
  tab.set_storage_full(true)
  deal_game(tab)
  play(tab, thirteen_picks[..2])
  expect tab.count(css(".person")) == 5
}

test "the latest pick can be taken back, and no more than that" {
  tab = start()
  expect tab.is_disabled("Take back")
  play(tab, thirteen_picks[..1])
  before = tab.texts(css(".person, #hand, .standing"))
  play(tab, thirteen_picks[1..2])
  tab.click("Take back")
  expect tab.texts(css(".person, #hand, .standing")) == before
  expect tab.is_disabled("Take back")
}

test "a second tab doesn't give a second take-back" {
  first = start(thirteen_picks[..2])
  second = open_tab("/")
  second.click("Take back")
  expect first.count(css(".person")) == 4 and first.is_disabled("Take back")
}

test "a game begun before room could be made finishes under its old rules" {
  tab = open_tab("/")
  resume(tab, saved_game(3, edition: :third))
  play(tab, thirteen_picks)
  expect prompt(tab) == "Noor joined as first cousin. Every seat is taken."
  expect tab.texts(css("#hand .worth")) == ["No place", "No place", "No place"]
  tab.click(css("#hand li:last-child button"))
  tab.press_in(person("Noor"), "enter")
  expect prompt(tab) == "There aren't enough seats left."
  tab.click("Take the photo")
  tab.click("End the game")
  expect tab.texts(css("tbody td"))
    == ["You", "30", "23", "53", "Hana", "30", "9", "39", "Theo", "21", "15", "36"]
}

test "a double click on Discard neither discards twice nor takes the discard back" {
  tab = start()
  tab.click(card("Jonas"))
  tab.double_click("Discard")
  expect pack(tab).size == 5
}

test "a new game has the latest rivals, and one that was saved earlier keeps its own" {
  tab = start(deal: 4)
  discard(tab, 1)
  expect tab.texts(css(".rival .news"))[1] == "Noor joined as grandmother."
  tab.reload()
  expect tab.texts(css(".rival .news"))[1] == "Noor joined as grandmother."
  expect (tab.stored(:local, "game") else "").contains(`"edition":"fourth"`)

  tab.store(:local, "game", `{"deal":4,"name":"Ada","sex":"female","style":0,"moves":[{"card":0}]}`)
  expect tab.texts(css(".rival .news"))[1] == "Elena joined as sister."
}

test "when two tabs play at once, the later move doesn't overwrite the earlier" {
  tab = start()
  tab.click(card("Eli"))

  // Another tab has made Rufus a grandfather, and this one hasn't heard yet.
  moves = `[{"card":3,"spot":{"anchor":1}}]`
  other =
    `{"deal":3,"name":"Ada","sex":"female","style":0,"edition":"second","moves":` + moves + "}"
  tab.store(:local, "game", other, is_heard: false)
  tab.press_in(person("Leo"), "enter")
  tab.reload()
  expect tab.texts(css(".person .label")) == ["you", "mother", "father", "grandfather"]
}

test "a question about marriages doesn't come back in another game" {
  first = start(thirteen_picks[..6])
  second = open_tab("/")
  second.click(card("Vik"))
  second.press_in(person("Flo"), "enter")
  expect second.is_visible("From which marriage?")

  // The same pack comes round, but this time Flo has married only once.
  first.click("New game")
  deal_game(first)
  play(first, [
    "discard Rufus", "discard Rex", "discard Anika", "discard Kenji", "discard June",
    "discard Tomas",
  ])
  expect pack(second).has("Vik") and second.count(css("dialog")) == 0
}

test "a card that's held in one tab is put down once another has changed the family" {
  set_time_limit(120s)
  first = start()
  second = open_tab("/")
  for pick in thirteen_picks[..7] {
    play(first, [pick])
    second.click(css("#hand li:last-child button"))

    // Taking a pick back and discarding brings the same pack to another family.
    first.click("Take back")
    discard(first, 1)
    expect second.screen() == first.screen()
    first.click("Take back")
    play(first, [pick])
    second.reload()
  }
}

test "a round's last pick can be taken back, and the next round's pack is then the same" {
  tab = start(thirteen_picks[..5])
  next_pack = pack(tab)
  expect next_pack == ["Lena", "Iris", "Nell", "Ivan", "Maeve", "Tomas"]
  expect tab.texts(css("#turn, #total"))
    == ["Round 2 of 3 · Pick 1 of 5 · Passing to Theo", "5 points"]
  tab.click("Take back")
  expect tab.texts(css("#turn, #total"))
    == ["Round 1 of 3 · Pick 5 of 5 · The other card is thrown away", "4 points"]
  expect pack(tab) == ["June", "Opal"]
  play(tab, ["June to Flo"])
  expect pack(tab) == next_pack
}

test "a card is back in hand when another tab takes back whoever was being pointed at" {
  first = start()
  second = open_tab("/")
  second.click(card("Eli"))
  play(first, ["Rufus to Flo"])
  second.hover(person("Rufus"))
  first.click("Take back")
  expect prompt(second) == "Whose brother is Eli? Choose someone with a green ring."
}
