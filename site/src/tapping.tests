// Whom a tap or a click chooses. These need a real browser.
import test_tabs { BrowserTab, css, wait }
import ./record { Record }
import ./sitting { card, on_phone, person, prompt, robins }

with test_tabs

// Puts a finger on someone's face, this share of the way down it.
fn touch(tab: BrowserTab, name: Str, depth: F64) {
  (face, board) =
    (tab.bounding_box(css(".person[aria-label^='{name},'] .mat")), tab.bounding_box(css(".board")))
  tab.finger_down(
    css(".board"),
    face.x + face.width / 2.0 - board.x,
    face.y + face.height * depth - board.y,
  )
}

fn tap_face(tab: BrowserTab, name: Str, depth: F64 = 0.5) {
  touch(tab, name, depth)
  wait(100ms)
  tab.finger_up()
  wait(1s)
}

fn umas_two_marriages() -> Record {
  robins(231, [
    "Ruth to Uma", "Elena to Uma", "Emeka to Uma with Ruth", "Cleo to Uma with Ruth",
    "Rosa to Emeka", "Lars to Boris", "Dev to Ruth", "Dot to Uma with Ruth",
    "Saul to Boris with Lars", "Ezra to Robin", "Esme to Elena", "Anika to Boris",
  ])
}

test "after a long refusal, a tap on you doesn't play the card on your father" {
  set_time_limit(120s)
  tab = on_phone(375, 667, umas_two_marriages())
  tab.tap(card("June"))
  tap_face(tab, "Uma")
  expect tab.texts(css("#total")) == ["48 points"] and prompt(tab).contains("June")
  tap_face(tab, "Robin", depth: each(0.25, 0.5))
  expect prompt(tab).starts_with("June joined as daughter.")
  expect tab.texts(css("#total")) == ["49 points"]
}

test "after a long refusal, a tap on you isn't lost" {
  set_time_limit(120s)
  record = robins(72, [
    "Theo to Nadia", "Hugo to Nadia with Theo", "Tess to Nadia with Theo", "Ada to Cyrus",
    "Hana to Robin", "Mei to Robin",
  ])
  tab = on_phone(390, 800, record)
  tab.tap(card("Jonas"))
  tap_face(tab, "Nadia")
  expect tab.texts(css("#total")) == ["25 points"]
  tap_face(tab, "Robin", depth: 0.25)
  expect prompt(tab).starts_with("Jonas joined as son.")
  expect tab.texts(css("#total")) == ["26 points"]
}

fn gretas_two_marriages() -> Record {
  robins(
    73,
    [
      "Luca to Sana", "Cleo to Luca", "Otto to Luca", "Greta to Saul", "Leo to Greta",
      "Ines to Sana",
      "Yusuf to Leo",
    ],
    age: 28,
  )
}

test "one tap on someone with a long offer asks which marriage" {
  set_time_limit(120s)
  tab = on_phone(390, 664, gretas_two_marriages())
  tab.tap(card("Tariq and Basil"))
  tap_face(tab, "Greta")
  expect tab.is_visible("From which marriage?")
}
