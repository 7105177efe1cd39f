// Steps that the page tests share. They all play deal 3 as Ada, whose parents are Tess and Leo, and
// whose goals are four teenagers, three half siblings and three grandparents.
import test_tabs { BrowserTab, css, open_tab }

pub fn start() -> BrowserTab { open_tab("/") }

pub fn card(name: Str) -> Text { css("#hand [aria-label^='{name},']") }
pub fn person(name: Str) -> Text { css(".person[aria-label^='{name},']") }

pub fn prompt(tab: BrowserTab) -> Text { tab.texts(css(".prompt p")).join("") }
pub fn pack(tab: BrowserTab) -> List<Text> { tab.texts(css("#hand .names")) }

// Each pick of a good game: the card, whom it's attached to, and the couple if the page asks.
const picks: List<(Text, Text, Text?)> = [
  ("Rufus", "Tess", none),
  ("Rex", "Tess", none),
  ("Anika", "Ada", none),
  ("Kenji", "Tess", none),
  ("June", "Tess", none),
  ("Tomas", "Leo", none),
  ("Vik", "Tess", "Tess and Kenji"),
  ("Elena", "Kenji", none),
  ("Maeve", "Tess", none),
  ("Hazel", "Maeve", none),
  ("Mina", "Kenji", none),
  ("Nadia", "Kenji", none),
  ("Noor", "Hazel", none),
]

// Makes the picks from `from` up to `to`. All thirteen fill the portrait.
pub fn play(tab: BrowserTab, to: Size, from: Size = 0) {
  for (name, anchor, couple) in picks[from..to] {
    tab.click(card(name))
    tab.click(person(anchor))
    if couple is some(label) { tab.click(label) }
  }
}
