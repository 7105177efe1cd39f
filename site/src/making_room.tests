// Making room on the page. In deal 3, Robin ends up with a full portrait, every goal met and 53
// points.
import test_tabs { BrowserTab, css, open_tab }
import ./game_helpers { filled, saved_game, thirteen_picks }
import ./page_helpers { card, choose, pack, person, prompt, resume, start }

with test_tabs

fn offered(tab: BrowserTab) -> Text {
  (names, gains) = (tab.texts(css(".open .name")), tab.texts(css(".gain")))
  List.filled_by(names.size, at => "{names[at].cut(',').0} {gains[at]}").join(", ")
}

test "a card that lacks a seat asks who goes, then where it's attached, and only then is played" {
  set_time_limit(120s)
  tab = start(thirteen_picks)
  saved = tab.stored(:local, "game")
  expect tab.texts(css("#hand .worth")) == ["up to 0", "up to −2", "up to +2"]
  tab.click(card("Yusuf"))
  expect tab.texts(css(".step")) == ["Who goes home?"] and tab.count(css("circle.halo")) == 0
  expect prompt(tab) == "Make room for Yusuf. Choose someone in an orange square."
  expect offered(tab)
    == "Rufus −7, Rex +2, Anika +2, June −7, Tomas −7, Vik 0, Elena 0, Hazel 0, Mina 0, Nadia 0, Noor 0"
  choose(tab, ["Maeve"])
  expect prompt(tab) == "Maeve can't go, as Hazel's only link to you."

  choose(tab, ["Rex"])
  expect tab.texts(css(".step")) == ["Now attach the card"] and tab.count(css("circle.halo")) == 3
  expect offered(tab) == "Flo 0, Leo 0, Maeve +2" and tab.texts(css(".going .name")) == ["Rex, 14"]
  expect tab.stored(:local, "game") == saved and tab.texts(css("#total")) == ["53 points"]

  choose(tab, ["Maeve"])
  expect tab.texts(css("#total, #seats")) == ["55 points", "0 seats left"]
  expect tab.count(person("Rex")) == 0 and tab.count(css(".person")) == 16
  expect tab.texts(css(".person .label")).last() == "first cousin" and tab.is_focused(css("#hand"))
}

test "a reload changes nothing, and Take back restores whoever went" {
  set_time_limit(120s)
  tab = start(thirteen_picks)
  shown = css(".person, #hand, .standing")
  before = tab.texts(shown)
  tab.click(card("Yusuf"))
  choose(tab, ["Rex", "Maeve"])
  after = tab.texts(shown)
  tab.reload()
  expect tab.texts(shown) == after and after != before
  tab.click("Take back")
  expect tab.texts(shown) == before
}

test "the page says beforehand that a goal would be lost, and then it is" {
  set_time_limit(120s)
  tab = start(thirteen_picks)
  tab.click(card("Yusuf"))
  expect tab.texts(css(".at-stake"))
    == ["Spoiled Rotten would be lost if you choose Rufus, June or Tomas."]
  expect tab.texts(css(".person:has(.loss) .name")) == ["Rufus, 79", "June, 76", "Tomas, 77"]
  choose(tab, ["June"])
  expect tab.texts(css(".at-stake")) == ["Spoiled Rotten would be lost."]
  tab.focus(person("Maeve"))
  expect prompt(tab) == "Yusuf would be your first cousin (−7, Spoiled Rotten lost)."
  tab.press("enter")
  expect tab.texts(css("#total")) == ["46 points"]
  expect tab.texts(css(".goals .reward")) == ["✓ +9", "✓ +5", "+9"]
}

test "there are several ways to back out, and a discard sends nobody home" {
  set_time_limit(120s)
  tab = start(thirteen_picks)
  before = tab.screen()
  tab.click(card("Yusuf"))
  choose(tab, ["Rex"])
  tab.click("Keep Rex")
  expect tab.texts(css(".step")) == ["Who goes home?"] and tab.count(css(".going")) == 0
  tab.press("escape")
  expect tab.screen() == before

  tab.click(card("Yusuf"))
  choose(tab, ["Rex"])
  tab.click(card("Boris"))
  expect tab.texts(css(".step")) == ["Who goes home?"] and tab.count(css(".going")) == 0
  choose(tab, ["Tomas"])
  tab.click("Discard")
  expect pack(tab).size == 2 and tab.count(person("Tomas")) == 1
}

test "someone who was chosen to go stays, if another tab plays first" {
  set_time_limit(120s)
  first = start(thirteen_picks)
  second = open_tab("/")
  second.click(card("Yusuf"))
  choose(second, ["Noor"])
  first.click(card("Yusuf"))
  choose(first, ["Rex", "Maeve"])
  expect second.screen() == first.screen() and second.count(css(".going")) == 0
}

test "a pick that's under way survives another tab's playing and taking back" {
  set_time_limit(120s)
  first = open_tab("/")
  second = open_tab("/")
  var record = filled(130)
  record.can_take_back = false
  resume(first, record)
  second.click(card("Vik and Omar"))
  choose(second, ["Lucia", "Tariq"])
  first.click(card("Vik and Omar"))
  choose(first, ["Olga", "Thea", "Tariq"])
  first.click("Take back")
  expect second.texts(css(".going .name")) == ["Tariq, 25", "Lucia, 3"]
  expect second.texts(css("#total")) == ["39 points"]
}

test "twins need two to go, and the second can be kept without starting over" {
  set_time_limit(120s)
  tab = open_tab("/")
  resume(tab, filled(130))
  tab.click(card("Vik and Omar"))
  choose(tab, ["Mina", "Lucia"])
  tab.click("Keep Lucia")
  expect tab.texts(css(".step, .going .name")) == ["Mina, 6", "Who goes home? 2 of 2"]
  choose(tab, ["Nell", "Tariq"])

  // Two in-laws of seven give way to two cousins.
  expect tab.texts(css("#total, #seats")) == ["43 points", "0 seats left"]
  expect tab.count(person("Lucia")) == 1 and tab.count(person("Nell")) == 0
}

test "the question about marriages names those who stay, with each net change" {
  set_time_limit(120s)
  tab = start(thirteen_picks)
  tab.click(card("Yusuf"))
  choose(tab, ["Elena", "Flo"])
  expect tab.texts(css(".couple span")) == ["Your brother (−3)", "Your half brother (0)"]
  tab.click("Cancel")
  choose(tab, ["Flo"])
  tab.click("Flo and Leo")
  expect tab.texts(css("#total")) == ["50 points"] and tab.count(person("Elena")) == 0
}

test "the news and the results name whoever was sent home, apart from those in the photograph" {
  set_time_limit(120s)
  tab = start(thirteen_picks)
  tab.click(card("Yusuf"))
  choose(tab, ["Rex", "Maeve"])
  expect prompt(tab).starts_with("Yusuf joined as first cousin. Rex was sent home to make room.")
  expect tab.texts(css(".rival .news"))
    == ["Gus joined as half brother. Zeke was sent home to make room.", "Dev stayed home."]
  tab.click("Take the photo")
  tab.click("End the game")
  expect tab.texts(css(".sent-home li")) == ["Rex, 14"]
  expect tab.count(css(".placard")) == 16 and tab.count(css(".roll li")) == 16
  expect tab.has_text(css(".gallery"), "Yusuf") and not tab.has_text(css(".gallery"), "Rex")
  tab.click("Theo's family")
  expect tab.texts(css(".sent-home li")) == ["Tariq, 5", "Pia, 5"]
}

test "How to play explains making room, and says so if this game has the old rules" {
  tab = start()
  tab.click("How to play")
  expect tab.is_visible("Making room")
    and tab.is_visible("Anyone who is someone else's only link to you.")
  expect not tab.has_text(css("dialog"), "Your game began before this rule")
  resume(tab, saved_game(3, edition: :third))
  expect tab.has_text(css("dialog"), "Your game began before this rule")
}

test "looking at a rival's family puts the card down, and keeps whoever was going" {
  set_time_limit(120s)
  tab = start(thirteen_picks)
  tab.click(card("Yusuf"))
  choose(tab, ["Rex"])
  expect tab.count(css("#hand [aria-pressed=true], .going")) == 2
  for family in ["Hana's family", "Your family"] { tab.click(family) }
  expect tab.count(css("#hand [aria-pressed=true], .going")) == 0
  expect tab.texts(css("#total")) == ["53 points"]
}

test "a lost goal can be met again" {
  set_time_limit(120s)
  tab = start(thirteen_picks)
  tab.click(card("Yusuf"))
  choose(tab, ["Tomas", "Maeve"])
  expect tab.texts(css("#total")) == ["46 points"]
  expect tab.texts(css("#hand [aria-label^='Ravi,'] .worth")) == ["★ up to +9"]
  tab.click(card("Ravi"))
  choose(tab, ["Rex", "Leo"])
  expect tab.texts(css("#verdict")) == ["You win with 55 points!"]
  expect tab.texts(css(".goals .reward")) == ["✓ +9", "✓ +5", "✓ +9"]
  expect tab.texts(css("tbody td:first-child, tbody td:last-child"))
    == ["You", "55", "Hana", "48", "Theo", "40"]
  expect tab.texts(css(".roll li")).has("Ravi, 71, grandfather")
  expect tab.texts(css(".sent-home li")) == ["Tomas, 77", "Rex, 14"]
}
