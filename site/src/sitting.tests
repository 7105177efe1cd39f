// Steps that the page tests share. Most of them play deal 3 as Ada, whose parents are Flo and Leo,
// and whose goals are four teenagers, three half siblings and three grandparents.
import json
import test_tabs { BoundingBox, BrowserTab, css, open_blank_tab, open_tab }
import ./cards { Move, Spot, placements }
import ./draft { PlayerAge }
import ./family { Id }
import ./helpers { id_of }
import ./record { Deal, Record }

pub fn start() -> BrowserTab {
  tab = open_tab("/")
  deal(tab)
  tab
}

pub fn deal(tab: BrowserTab) {
  tab.type("Your name", "Ada")
  tab.type("Deal number", "3")
  tab.click("Deal the cards")
}

pub fn card(name: Str) -> Text { css("#hand [aria-label^='{name},']") }
pub fn person(name: Str) -> Text { css(".person[aria-label^='{name},']") }

pub fn prompt(tab: BrowserTab) -> Text { tab.texts(css(".prompt p")).join("") }
pub fn pack(tab: BrowserTab) -> List<Text> { tab.texts(css("#hand .names")) }

// Each pick of a good game: the card, whom it's attached to, and the couple if the page asks.
const picks: List<(Text, Text, Text?)> = [
  ("Rufus", "Flo", none),
  ("Rex", "Flo", none),
  ("Anika", "Ada", none),
  ("Kenji", "Flo", none),
  ("June", "Flo", none),
  ("Tomas", "Leo", none),
  ("Vik", "Flo", "Flo and Kenji"),
  ("Elena", "Kenji", none),
  ("Maeve", "Flo", none),
  ("Hazel", "Maeve", none),
  ("Mina", "Kenji", none),
  ("Nadia", "Kenji", none),
  ("Noor", "Hazel", none),
]

// Makes the picks from `from` up to `to`. All thirteen fill the portrait. People are chosen by
// the keyboard, since a click in the zoomable tree moves a test to Chromium, which is much slower.
pub fn play(tab: BrowserTab, to: Size, from: Size = 0) {
  for (name, anchor, couple) in picks[from..to] {
    tab.click(card(name))
    tab.press_in(person(anchor), "enter")
    if couple is some(label) { tab.click(label) }
  }
}

pub fn choose(tab: BrowserTab, names: [Str]) {
  for name in names { tab.press_in(person(name), "enter") }
}

pub fn discard(tab: BrowserTab, times: Int) {
  for _ in 0..times {
    tab.click(css("#hand li:first-child button"))
    tab.click("Discard")
  }
}

pub fn finished() -> BrowserTab {
  tab = start()
  play(tab, 13)
  discard(tab, 2)
  tab
}

// A game in which Ada plays cards with these titles on these people, in this order. She discards
// until each one turns up.
pub fn drafted(deal: Deal, wanted: [(Str, Id)] = []) -> Record {
  var record = Record { deal, name: "Ada", sex: :female, style: 0, edition: :third }
  for (title, anchor) in wanted {
    spot = Spot { anchor }
    loop {
      player = (record.replay() else panic("deal {deal} has no {title} for her")).players[0]
      card = player.pack.find_where(it => {
        it.title() == title and placements(player.tree, it).any(place => place.spot == spot)
      })

      record.add(Move { card: card else 0, spot: card.map(_ => spot) })
      if card is not none { break }
    }
  }

  record
}

// A game in which Robin has made these picks. Each is written as "Rex to Flo", or as "Vik to Flo
// with Kenji" if the page would ask which marriage.
pub fn robins(deal: Deal, made: [Str] = [], age: PlayerAge = 27) -> Record {
  var record = Record { deal, name: "Robin", sex: :female, style: 0, edition: :fourth, age }
  var game = record.replay() else panic("no move has been made")
  for pick in made {
    (names, player) = (pick.words().list(), game.players[0])
    card = player.pack.find_where(it => it.guest.name == names[0]) else panic("no card: {pick}")
    anchor = id_of(player.tree, names[2])
    partners = player.tree.partners_of(anchor).map(id => player.tree.people[id].name)
    place = placements(player.tree, player.pack[card]).first_where(it => {
      it.spot.anchor == anchor and (names.size == 3 or partners[it.spot.marriage] == names[4])
    })

    move = Move { card, spot: place?.spot else panic("no place: {pick}") }
    record.add(move)
    game.play(move)
  }

  record
}

// A game in which Ada fills her portrait as soon as she can, by taking twins whenever they fit.
pub fn filled(deal: Deal) -> Record {
  var record = Record { deal, name: "Ada", sex: :female, style: 0, edition: :fourth }
  var game = record.replay() else panic("no move has been made")
  while not game.is_over() and game.players[0].tree.free_seats() > 0 {
    player = game.players[0]
    var move = Move { card: 0 }
    for card, it in player.pack {
      place = placements(player.tree, it).last() else continue
      if move.spot is none or it.twin is not none { move = Move { card, spot: place.spot } }
    }

    record.add(move)
    game.play(move)
  }

  record
}

pub fn resume(tab: BrowserTab, record: Record) { tab.store(:local, "game", json.encode(record)) }

// A touch screen of this size, on which the game has been resumed.
pub fn on_phone(width: Int, height: Int, record: Record) -> BrowserTab {
  tab = open_blank_tab()
  tab.add_touch_screen()
  tab.set_reduced_motion(true)
  tab.resize(width, height)
  resume(tab, record)
  tab.visit("/")
  tab
}

pub fn is_inside(part: BoundingBox, whole: BoundingBox) -> Bool {
  whole.x <= part.x <= whole.x + whole.width - part.width
    and whole.y <= part.y <= whole.y + whole.height - part.height
}
