// Ending the game early. In deal 3, Robin's portrait is full on 53 points, with two picks left.
import test_tabs { BrowserTab, css, open_tab, wait }
import ./game_helpers { saved_game, thirteen_picks }
import ./page_helpers { card, choose, is_inside, on_phone, pack, play, prompt, resume, start }

with test_tabs

fn with_rex_going() -> BrowserTab {
  tab = open_tab("/")
  resume(tab, saved_game(3, thirteen_picks))
  tab.click(card("Yusuf"))
  choose(tab, ["Rex"])
  tab
}

fn question(tab: BrowserTab) -> List<Text> { tab.texts(css("dialog p")) }

test "Take the photo asks first, and declining leaves the pick that's under way" {
  set_time_limit(120s)
  tab = with_rex_going()
  saved = tab.stored(:local, "game")
  tab.click("Take the photo")
  expect question(tab) == ["You'd give up 2 picks, and the game would end."]
  if each(true, false) { tab.click("Keep playing") } else { tab.press("escape") }

  expect tab.count(css("dialog")) == 0 and tab.stored(:local, "game") == saved
  expect tab.attribute(card("Yusuf"), "aria-pressed") == "true"
  expect tab.texts(css(".going .name")) == ["Rex, 14"]
  choose(tab, ["Maeve"])
  expect tab.texts(css("#total")) == ["55 points"]
  tab.click("Take the photo")
  expect question(tab) == ["You'd give up 1 pick, and the game would end."]
}

test "agreeing ends the game, and whoever was chosen to go is in the photograph" {
  set_time_limit(120s)
  tab = with_rex_going()
  tab.click("Take the photo")
  tab.click("End the game")
  expect tab.texts(css("tbody td"))
    == ["You", "30", "23", "53", "Hana", "30", "18", "48", "Theo", "25", "15", "40"]
  expect tab.texts(css(".placard .name")).has("Rex, 14") and tab.is_focused(css("#verdict"))
}

test "on a phone, a second tap on the same point doesn't agree" {
  set_time_limit(120s)
  tab = on_phone(390, 800, saved_game(3, thirteen_picks))
  button = tab.bounding_box("Take the photo")
  tab.tap("Take the photo")
  wait(each(500ms, 1s))
  asking = tab.bounding_box(css("dialog"))
  tab.finger_down(
    css("dialog"),
    button.x + button.width / 2.0 - asking.x,
    button.y + button.height / 2.0 - asking.y,
  )
  tab.finger_up()
  expect tab.texts(css("#total")) == ["53 points"] and tab.count(css("#verdict")) == 0
}

test "the question is clear of the button, on any screen and however far the page is scrolled" {
  set_time_limit(120s)
  tab = on_phone(390, 800, saved_game(3, thirteen_picks))
  tab.click(card("Yusuf"))
  if each(true, false) { choose(tab, ["Rex"]) }
  for (width, height) in [
    (320, 568), (375, 667), (390, 800), (667, 375), (768, 1024), (1366, 800),
  ] {
    tab.resize(width, height)
    for distance in [-2000.0, 150.0, 150.0] {
      tab.scroll_by(css(".prompt"), 0.0, distance)
      tab.tap("Take the photo")
      (button, asking) =
        (tab.bounding_box(css(".prompt .primary")), tab.bounding_box(css("dialog")))
      answers = tab.bounding_boxes(css("dialog button"))
      is_clear = answers.all(it => is_inside(it, asking) and not it.overlaps(button))
      expect (width, distance, is_clear) == (width, distance, true)
      tab.press("escape")
      wait(1s)
    }
  }
}

test "on a phone, the button shares one row with the other three" {
  set_time_limit(120s)
  tab = on_phone(390, 800, saved_game(3, thirteen_picks))
  tab.click(card("Yusuf"))
  choose(tab, ["Rex"])
  tops = tab.bounding_boxes(css(".prompt button")).map(it => it.y)
  expect tops == List.filled(4, tops[0])
}

test "a held Enter doesn't agree, and a held Escape only declines" {
  set_time_limit(120s)
  tab = with_rex_going()
  tab.focus("Take the photo")
  for (key, questions) in [("enter", 1), ("escape", 0)] {
    tab.key_down(key)
    for _ in 0..4 {
      wait(400ms)
      tab.key_repeat(key)
    }

    tab.key_up(key)
    expect question(tab).size == questions and tab.texts(css(".going .name")) == ["Rex, 14"]
  }

  tab.press_in("Take the photo", "enter")
  expect tab.is_focused("Keep playing")
}

test "the question is withdrawn when another tab plays, ends the game or begins another" {
  set_time_limit(120s)
  first = with_rex_going()
  second = open_tab("/")
  second.click("Take the photo")
  expect question(second).size == 1
  match each(0..3) {
    0 => choose(first, ["Maeve"])
    1 => for label in ["Take the photo", "End the game"] { first.click(label) }
    else => for label in ["New game", "Deal the cards"] { first.click(label) }
  }

  expect second.screen() == first.screen() and second.count(css("dialog")) == 0
}

test "How to play says what the button does" {
  tab = open_tab("/")
  tab.click("How to play")
  expect tab.has_text(css("dialog"), "“Take the photo” ends the game. That gives up the picks")
}

test "a full family can go straight to the photograph" {
  tab = start(thirteen_picks[..12])
  expect not tab.is_visible("Take the photo")
  play(tab, thirteen_picks[12..13])
  expect prompt(tab) == "Noor joined as first cousin. Pick a card, and make room or discard."
  tab.click("Take the photo")
  tab.click("End the game")
  expect tab.texts(css("#verdict")) == ["You win with 53 points!"]
}

test "a reload drops the question and the pick that's under way, and gives up nothing" {
  set_time_limit(120s)
  tab = with_rex_going()
  tab.click("Take the photo")
  expect question(tab).size == 1
  tab.reload()
  expect tab.count(css("dialog, .going")) == 0 and pack(tab) == ["Boris", "Cyrus", "Yusuf"]
  expect tab.texts(css("#turn, #total"))
    == ["Round 3 of 3 · Pick 4 of 5 · Passing to Hana", "53 points"]
}

test "taking back the pick that filled the portrait takes the button away" {
  set_time_limit(120s)
  tab = start(thirteen_picks)
  expect tab.is_visible("Take the photo")
  tab.click("Take back")
  expect tab.texts(css("#total, #seats")) == ["50 points", "1 seat left"]
  expect not tab.is_visible("Take the photo") and pack(tab) == ["Gus", "Noor", "Alma", "Lars"]
}
