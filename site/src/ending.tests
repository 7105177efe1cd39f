// Ending the game early. In deal 3, Robin's portrait is full on 53 points, with two picks left.
import test_tabs { BrowserTab, css, open_tab, wait }
import ./record { Record }
import ./sitting { card, choose, on_phone, resume, robins }

with test_tabs

fn full() -> Record {
  robins(3, [
    "Rufus to Flo", "Rex to Flo", "Anika to Robin", "Kenji to Flo", "June to Flo", "Tomas to Leo",
    "Vik to Flo with Kenji", "Elena to Kenji", "Maeve to Flo", "Hazel to Maeve", "Mina to Kenji",
    "Nadia to Kenji", "Noor to Hazel",
  ])
}

fn with_rex_going() -> BrowserTab {
  tab = open_tab("/")
  resume(tab, full())
  tab.click(card("Yusuf"))
  choose(tab, ["Rex"])
  tab
}

fn question(tab: BrowserTab) -> List<Text> { tab.texts(css("dialog p")) }

test "Take the photo asks first, and declining leaves the pick that's under way" {
  set_time_limit(120s)
  tab = with_rex_going()
  saved = tab.stored(:local, "game")
  tab.click("Take the photo")
  expect question(tab) == ["You'd give up 2 picks, and the game would end."]
  if each(true, false) { tab.click("Keep playing") } else { tab.press("escape") }

  expect tab.count(css("dialog")) == 0 and tab.stored(:local, "game") == saved
  expect tab.attribute(card("Yusuf"), "aria-pressed") == "true"
  expect tab.texts(css(".going .name")) == ["Rex, 14"]
  choose(tab, ["Maeve"])
  expect tab.texts(css("#total")) == ["55 points"]
  tab.click("Take the photo")
  expect question(tab) == ["You'd give up 1 pick, and the game would end."]
}

test "agreeing ends the game, and whoever was chosen to go is in the photograph" {
  set_time_limit(120s)
  tab = with_rex_going()
  tab.click("Take the photo")
  tab.click("End the game")
  expect tab.texts(css("tbody td"))
    == ["You", "30", "23", "53", "Hana", "30", "18", "48", "Theo", "25", "15", "40"]
  expect tab.texts(css(".placard .name")).has("Rex, 14") and tab.is_focused(css("#verdict"))
}

test "on a phone, a second tap on the same point doesn't agree" {
  set_time_limit(120s)
  tab = on_phone(390, 800, full())
  button = tab.bounding_box("Take the photo")
  tab.tap("Take the photo")
  wait(each(500ms, 1s))
  asking = tab.bounding_box(css("dialog"))
  tab.finger_down(
    css("dialog"),
    button.x + button.width / 2.0 - asking.x,
    button.y + button.height / 2.0 - asking.y,
  )
  tab.finger_up()
  expect tab.texts(css("#total")) == ["53 points"] and tab.count(css("#verdict")) == 0
}
