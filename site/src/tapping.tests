// Whom a tap or a click chooses. These need a real browser.
import test_tabs { BrowserTab, css, wait }
import ./game_helpers { filled, saved_game }
import ./page_helpers { card, is_inside, on_phone, pack, person, prompt }
import ./record { Record }

with test_tabs

// Puts a finger on someone's face, this share of the way down it.
fn touch(tab: BrowserTab, name: Str, depth: F64) {
  (face, board) =
    (tab.bounding_box(css(".person[aria-label^='{name},'] .mat")), tab.bounding_box(css(".board")))
  tab.finger_down(
    css(".board"),
    face.x + face.width / 2.0 - board.x,
    face.y + face.height * depth - board.y,
  )
}

fn tap_face(tab: BrowserTab, name: Str, depth: F64 = 0.5) {
  touch(tab, name, depth)
  wait(100ms)
  tab.finger_up()
  wait(1s)
}

fn umas_two_marriages() -> Record {
  saved_game(231, [
    "Ruth to Uma", "Elena to Uma", "Emeka to Uma with Ruth", "Cleo to Uma with Ruth",
    "Rosa to Emeka", "Lars to Boris", "Dev to Ruth", "Dot to Uma with Ruth",
    "Saul to Boris with Lars", "Ezra to Robin", "Esme to Elena", "Anika to Boris",
  ])
}

test "after a long refusal, a tap on you doesn't play the card on your father" {
  set_time_limit(120s)
  tab = on_phone(375, 667, umas_two_marriages())
  tab.tap(card("June"))
  tap_face(tab, "Uma")
  expect tab.texts(css("#total")) == ["48 points"] and prompt(tab).contains("June")
  tap_face(tab, "Robin", depth: each(0.25, 0.5))
  expect prompt(tab).starts_with("June joined as daughter.")
  expect tab.texts(css("#total")) == ["49 points"]
}

test "after a long refusal, a tap on you isn't lost" {
  set_time_limit(120s)
  record = saved_game(72, [
    "Theo to Nadia", "Hugo to Nadia with Theo", "Tess to Nadia with Theo", "Ada to Cyrus",
    "Hana to Robin", "Mei to Robin",
  ])
  tab = on_phone(390, 800, record)
  tab.tap(card("Jonas"))
  tap_face(tab, "Nadia")
  expect tab.texts(css("#total")) == ["25 points"]
  tap_face(tab, "Robin", depth: 0.25)
  expect prompt(tab).starts_with("Jonas joined as son.")
  expect tab.texts(css("#total")) == ["26 points"]
}

fn gretas_two_marriages() -> Record {
  saved_game(
    73,
    [
      "Luca to Sana", "Cleo to Luca", "Otto to Luca", "Greta to Saul", "Leo to Greta",
      "Ines to Sana",
      "Yusuf to Leo",
    ],
    age: 28,
  )
}

test "one tap on someone with a long offer asks which marriage" {
  set_time_limit(120s)
  tab = on_phone(390, 664, gretas_two_marriages())
  tab.tap(card("Tariq and Basil"))
  tap_face(tab, "Greta")
  expect tab.is_visible("From which marriage?")
}

fn names_of(tab: BrowserTab, people: Str) -> List<Text> {
  tab.texts(css("{people} .name")).map(it => it.cut(',').0)
}

// The people whose words move the tree, spill out of the album, or touch the tree or a button.
fn unsettling(tab: BrowserTab) -> List<Text> {
  tab.focus(css("#album"))
  height = tab.bounding_box(css(".zoomable-frame")).height
  var found = List<Text>()
  for name in names_of(tab, ".person") {
    tab.focus(person(name))
    boxes = tab.bounding_boxes(css(".album, .zoomable-frame, .prompt p, .prompt button"))
    (album, frame, words, buttons) = (boxes[0], boxes[1], boxes[2], boxes[3..])
    is_clear = is_inside(words, album)
      and not words.overlaps(frame)
      and not buttons.any(it => it.overlaps(words))
    if frame.height != height or not is_clear { found.push(name) }
  }

  found
}

test "whoever's words are shown, they can be read in full and the tree stays where it is" {
  set_time_limit(120s)
  record = each(umas_two_marriages(), gretas_two_marriages(), filled(130), filled(7))
  (width, height) = each((320, 568), (390, 800), (740, 360), (1000, 700))
  tab = on_phone(width, height, record)
  for at in 1..=pack(tab).size {
    tab.press_in(css("#hand li:nth-child({at}) button"), "enter")
    loop {
      expect (at, unsettling(tab)) == (at, [])
      if tab.count(css(".who-goes")) == 0 { break }
      tab.press_in(person(names_of(tab, ".open")[0]), "enter")
    }
  }
}

fn choosing_who_goes() -> BrowserTab {
  tab = on_phone(1280, 800, filled(130))
  tab.tap(card("Vik and Omar"))
  tab
}

test "a tap chooses whoever was under the finger, however the tree moves before it lifts" {
  set_time_limit(120s)
  tab = choosing_who_goes()
  for name in names_of(tab, ".open") {
    touch(tab, name, 0.5)
    tab.press_in("Zoom in", "enter")
    tab.finger_up()
    expect names_of(tab, ".going") == [name]
    for label in ["Keep {name}", "Show all"] { tab.press_in(label, "enter") }
    wait(1s)
  }
}

test "a click never chooses someone who moved under the mouse while its button was down" {
  set_time_limit(120s)
  tab = choosing_who_goes()
  for name in names_of(tab, ".open") {
    tab.hover(person(name))
    tab.pointer_down()
    tab.press_in("Zoom in", "enter")
    tab.pointer_up()
    going = names_of(tab, ".going")
    expect going == [] or going == [name]
    if going == [name] { tab.press_in("Keep {name}", "enter") }
    tab.press_in("Show all", "enter")
    wait(1s)
  }
}

test "a finger that drags chooses nobody, and nor does a tap on nobody after it" {
  set_time_limit(120s)
  tab = choosing_who_goes()
  touch(tab, "Olga", 0.5)
  tab.finger_move(css(".chart"), 0.0, -200.0)
  tab.finger_up()
  wait(1s)
  tab.finger_down(css(".zoomable-frame"), 5.0, 50.0)
  tab.finger_up()
  wait(1s)
  expect names_of(tab, ".going") == []
  tap_face(tab, "Thea")
  expect names_of(tab, ".going") == ["Thea"]
}

test "a tap on a zoom button chooses nobody, and one in the zoomed tree chooses its person" {
  set_time_limit(120s)
  tab = on_phone(390, 800, saved_game(3))
  tap_face(tab, "Leo")
  tab.tap(card("Eli"))
  tab.tap("Zoom in")
  wait(1s)
  expect pack(tab).size == 6
  tab.finger_down(css(".zoomable-frame"), 180.0, 100.0)
  tab.finger_move(css(".zoomable-frame"), 180.0, 200.0)
  tab.finger_up()
  wait(1s)
  expect pack(tab).size == 6
  tap_face(tab, "Leo")
  expect prompt(tab).starts_with("Eli joined as uncle.")
}
