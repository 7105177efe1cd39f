// Steps that the page tests share. game_helpers.tests says how a pick is written.
import json
import test_tabs { BoundingBox, BrowserTab, css, open_blank_tab, open_tab }
import ./game_helpers { read_pick, thirteen_picks }
import ./record { Record }

// Fills in the first screen's form, and deals.
pub fn deal_game(tab: BrowserTab, deal: Int = 3, name: Str = "", age: Str = "") {
  tab.type("Your name", name)
  tab.type("Your age", age)
  tab.type("Deal number", "{deal}")
  tab.click("Deal the cards")
}

// A new tab, in which a game has been begun and these picks have been made.
pub fn start(picks: [Str] = [], deal: Int = 3, name: Str = "", age: Str = "") -> BrowserTab {
  tab = open_tab("/")
  deal_game(tab, deal: deal, name: name, age: age)
  play(tab, picks)
  tab
}

// The results of the thirteen picks.
pub fn finished() -> BrowserTab {
  tab = start(thirteen_picks)
  discard(tab, 2)
  tab
}

pub fn resume(tab: BrowserTab, record: Record) { tab.store(:local, "game", json.encode(record)) }

// A screen of this size, which shows the saved game, or else the first screen.
pub fn on_phone(
  width: Int,
  height: Int,
  saved: Record? = none,
  has_touch: Bool = true,
  has_motion: Bool = false,
) -> BrowserTab {
  tab = open_blank_tab()
  if has_touch { tab.add_touch_screen() }
  tab.set_reduced_motion(not has_motion)
  tab.resize(width, height)
  if saved is some(record) { resume(tab, record) }
  tab.visit("/")
  tab
}

pub fn play(tab: BrowserTab, picks: [Str]) {
  for pick in picks.map(read_pick) {
    tab.click(card(pick.guest))
    if pick.anchor is some(anchor) {
      choose(tab, [anchor])
      if pick.partner is some(partner) { tab.click("{anchor} and {partner}") }
    } else {
      tab.click("Discard")
    }
  }
}

// People are chosen by the keyboard, since a click in the zoomable tree moves a test to Chromium,
// which is much slower.
pub fn choose(tab: BrowserTab, names: [Str]) {
  for name in names { tab.press_in(person(name), "enter") }
}

// Uses up picks, whatever the cards are.
pub fn discard(tab: BrowserTab, times: Int) {
  for _ in 0..times {
    tab.click(css("#hand li:first-child button"))
    tab.click("Discard")
  }
}

pub fn card(name: Str) -> Text { css("#hand [aria-label^='{name},']") }
pub fn person(name: Str) -> Text { css(".person[aria-label^='{name},']") }

pub fn prompt(tab: BrowserTab) -> Text { tab.texts(css(".prompt p")).join("") }
pub fn pack(tab: BrowserTab) -> List<Text> { tab.texts(css("#hand .names")) }

pub fn is_inside(part: BoundingBox, whole: BoundingBox) -> Bool {
  whole.x <= part.x <= whole.x + whole.width - part.width
    and whole.y <= part.y <= whole.y + whole.height - part.height
}
