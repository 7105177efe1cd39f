// These need a real browser, since they're about the pointer and the size of the screen.
import test_tabs { BoundingBox, BrowserTab, css, open_tab, wait }
import ./edition { Edition, latest }
import ./game_helpers { filled, saved_game, thirteen_picks }
import ./page_helpers {
  card, deal_game, discard, is_inside, on_phone, pack, person, play, resume, start,
}
import ./record { Record }
import ./tracing { Area, strokes }

with test_tabs

test "dragging a zoomed tree doesn't play the card, and a click there still does" {
  set_time_limit(120s)
  tab = start()
  tab.click("Zoom in")
  wait(1s)
  tab.click(card("Eli"))
  tab.drag(person("Flo"), person("Leo"))
  expect pack(tab).size == 6
  tab.click("Show all")
  wait(1s)
  tab.click(person("Flo"))
  expect pack(tab).size == 5
}

test "a phone can play by touch, and no screen is wider than it" {
  set_time_limit(120s)
  tab = on_phone(360, 740, has_motion: true)
  expect not tab.overflows_horizontally(css("html"))
  deal_game(tab)
  expect not tab.overflows_horizontally(css("html"))

  tab.tap(card("Pablo"))
  tab.tap(person("Flo"))
  expect page_helpers.prompt(tab) == "Flo and Pablo would be siblings, but are over 20 years apart."
  tab.tap(person("Robin"))
  expect tab.texts(css(".person .label")).last() == "brother"

  discard(tab, 14)
  expect tab.is_focused(css("#verdict")) and not tab.overflows_horizontally(css("html"))
}

// Whether all of the focused person's face can be seen.
fn shows_focus(tab: BrowserTab) -> Bool {
  is_inside(tab.bounding_box(css(".person:focus .frame")), tab.bounding_box(css(".zoomable-frame")))
}

test "Tab brings someone into view in a zoomed tree, before Enter plays the card on them" {
  set_time_limit(120s)
  tab = start()
  tab.press_in(card("Eli"), "enter")
  tab.press_in("Zoom in", "enter")
  wait(1s)
  tab.focus(person("Robin"))
  tab.press("tab")
  wait(1s)
  expect tab.is_focused(person("Flo")) and shows_focus(tab)
}

test "everyone in a large tree is in view while they have the focus, on any screen" {
  set_time_limit(120s)
  tab = start()
  tab.resize(each(390, 1280), 800)
  play(tab, thirteen_picks[..10])
  tab.press_in(card("Luca"), "enter")
  for _ in 0..2 { tab.press_in("Zoom in", "enter") }
  tab.focus(person("Robin"))
  for _ in 0..12 {
    tab.press("tab")
    expect shows_focus(tab)
  }
}

test "pressing on someone in a zoomed tree doesn't move them" {
  set_time_limit(120s)
  tab = start()
  tab.press_in(card("Pablo"), "enter")
  tab.press_in("Zoom in", "enter")
  wait(1s)
  before = tab.bounding_box(person("Flo"))
  tab.click(person("Flo"))
  wait(1s)
  expect tab.is_focused(person("Flo")) and tab.bounding_box(person("Flo")).x == before.x
}

test "on a phone, the zoom buttons don't cover a grandmother" {
  set_time_limit(120s)
  tab = on_phone(360, 740, has_motion: true)
  deal_game(tab)
  play(tab, thirteen_picks[..10])
  buttons = tab.bounding_box(css(".zoomable-buttons"))
  expect not buttons.overlaps(tab.bounding_box(css(".person[aria-label^='June,'] .frame")))
}

fn has_buttons_clear(tab: BrowserTab) -> Bool {
  buttons = tab.bounding_box(css(".zoomable-buttons"))
  tab.bounding_boxes(css(".zoomable-frame, [role=tab]")).all(it => not it.overlaps(buttons))
}

test "the zoom buttons cover no part of a tree, a photograph or a tab, at any width" {
  set_time_limit(120s)
  tab = on_phone(1280, 740, has_touch: each(true, false), has_motion: true)
  deal_game(tab)
  for picks in [0, 15] {
    discard(tab, picks)
    for width in [320, 390, 703, 704, 705, 960, 961, 1280] {
      tab.resize(width, 740)
      expect (width, has_buttons_clear(tab)) == (width, true)
    }
  }
}

fn has_whole_lines(tab: BrowserTab) -> Bool {
  frames = [".zoomable-frame", ".chart"].map(it => tab.bounding_box(css(it)))
  lines = tab.bounding_boxes(css(".descent, .marriage"))
  frames.all(frame => lines.all(line => is_inside(line, frame)))
}

// A stepmother, an uncle, the stepmother's sister, an aunt and a son.
fn three_pairs_of_siblings(edition: Edition = latest) -> Record {
  picks = [
    "Thea to Leo", "Finn to Leo", "discard Anika", "discard Jonas", "discard June", "Iris to Thea",
    "discard Rosa", "Gita to Flo", "discard Ivan", "discard Kofi", "Luca to Robin",
  ]
  saved_game(3, picks, edition: edition)
}

test "the lines of three pairs of siblings in the top row aren't cut off" {
  set_time_limit(120s)
  tab = open_tab("/")
  tab.resize(1366, 800)
  resume(tab, three_pairs_of_siblings())
  expect tab.count(css(".person")) == 8 and has_whole_lines(tab)
}

// The rivals end up with other trees in the third edition.
test "every tree's lines are seen whole, in the draft and the results, on a laptop and a phone" {
  set_time_limit(120s)
  tab = open_tab("/")
  tab.set_reduced_motion(true)
  var record = three_pairs_of_siblings(edition: each(Edition.third, latest))
  is_over = each(false, true)
  if is_over { record.sit_out() }
  resume(tab, record)
  if is_over { tab.click("Tree") }
  for width in [1366, 390] {
    tab.resize(width, 800)
    for family in ["Hana's family", "Theo's family", "Your family"] {
      tab.click(family)
      expect (width, family, has_whole_lines(tab)) == (width, family, true)
    }
  }
}

// The badges that touch a line, in the drawing's own units.
fn badges_on_lines(tab: BrowserTab) -> List<Area> {
  chart = tab.bounding_box(css(".chart"))
  scale = tab.bounding_box(css(".founder .mat")).width / 68.0
  (middle_x, middle_y) = (chart.x + chart.width / 2.0, chart.y + chart.height / 2.0)
  lines = List.filled_by(tab.count(css(".descent, .marriage")), at => {
    tab.attribute(css(".chart > path:nth-of-type({at + 1})"), "d") else panic("a path has a shape")
  })

  badges = tab.bounding_boxes(css(".gain rect, .loss rect")).map(box => Area {
    left: whole((box.x - middle_x) / scale),
    top: whole((box.y - middle_y) / scale),
    right: whole((box.x + box.width - middle_x) / scale),
    bottom: whole((box.y + box.height - middle_y) / scale),
  })

  badges.filter(badge => strokes(lines.join("")).any(stroke => stroke.area().gap(badge) < 3))
}

fn whole(number: F64) -> Int { number.round().to_int() else panic("a box is finite") }

test "a stepfather's badge doesn't join him to the line between a mother and her sister" {
  set_time_limit(120s)
  tab = start()
  tab.set_reduced_motion(true)
  play(tab, thirteen_picks[..10])
  tab.click(card("Luca"))
  expect badges_on_lines(tab) == []
}

test "no badge touches a line or a hop, whichever card is held" {
  set_time_limit(120s)
  tab = open_tab("/")
  tab.set_reduced_motion(true)
  crossed = saved_game(3, [
    "Thea to Leo", "Finn to Leo", "discard Anika", "Rufus to Thea", "discard June", "Tomas to Flo",
  ])
  resume(tab, each(crossed, three_pairs_of_siblings()))
  for at in 1..=pack(tab).size {
    tab.click(css("#hand li:nth-child({at}) button"))
    if tab.count(css(".gain")) > 0 { expect badges_on_lines(tab) == [] }
  }
}

fn is_all_in_sight(tab: BrowserTab) -> Bool {
  screen = BoundingBox { x: 0.0, y: 0.0, width: 390.0, height: 800.0 }
  parts = tab.bounding_boxes(css(".masthead, .chart, #hand button, .strip strong, .strip span"))
  parts.size == 8 + pack(tab).size and parts.all(it => is_inside(it, screen))
}

test "at 390 by 800, the tree, the cards and each goal's name and count are in sight all game" {
  set_time_limit(120s)
  tab = on_phone(390, 800, has_touch: each(true, false))
  deal_game(tab)
  expect pack(tab).size == 6 and is_all_in_sight(tab)
  expect tab.texts(css(".strip li"))
    == ["Not Smiling 0 of 4", "Better Halves 0 of 3", "Spoiled Rotten 0 of 3"]
  for pick in thirteen_picks[..10] {
    play(tab, [pick])
    expect (pick, is_all_in_sight(tab)) == (pick, true)
  }

  expect tab.texts(css(".strip li"))
    == ["Not Smiling 3 of 4", "Better Halves 2 of 3", "Spoiled Rotten ✓ 3 of 3"]
}

test "the three longest names of goals fit on a phone too" {
  set_time_limit(120s)
  tab = on_phone(390, 800, saved_game(990158))
  expect tab.texts(css(".strip strong")).sorted()
    == ["Second Time Lucky", "Spoiled Rotten", "The Kids' Table"]
  expect is_all_in_sight(tab)
}

test "on a phone, a tapped card stars its goals in the strip, and moves nothing" {
  set_time_limit(120s)
  tab = on_phone(390, 800, saved_game(46335))
  before = tab.bounding_boxes(css(".strip li"))
  tab.tap(css("#hand [aria-label$=\", 66, somebody's sister\"]"))
  expect tab.texts(css(".strip li:has(.star) strong")).sorted() == ["Aunt Hill", "The Old Guard"]
  expect is_all_in_sight(tab) and tab.bounding_boxes(css(".strip li")) == before
}

fn is_step_clear(tab: BrowserTab) -> Bool {
  (album, step) = (tab.bounding_box(css(".album")), tab.bounding_box(css(".step")))
  tab.bounding_boxes(css(".step, .at-stake, .prompt p, .prompt button"))
      .all(it => is_inside(it, album))
    and tab.bounding_boxes(css(".zoomable-frame, .zoomable-buttons, [role=tab]"))
      .all(it => not it.overlaps(step))
}

test "a phone can make room by touch, with everything in sight and a warning of a lost goal" {
  set_time_limit(120s)
  tab = on_phone(390, 800, filled(130))
  tab.tap(card("Vik and Omar"))
  tab.tap(person("Tariq"))
  expect page_helpers.prompt(tab) == "Tariq can't go, as Lucia's only link to you."
  for name in ["Olga", "Thea", "Tariq"] {
    expect pack(tab).size == 6 and is_all_in_sight(tab) and is_step_clear(tab)
    expect tab.has_text(css(".at-stake"), "Cousin Club would be lost")
    tab.tap(person(name))
  }

  expect tab.texts(css(".strip li"))[0] == "Cousin Club 2 of 4" and is_all_in_sight(tab)
}

test "a mouse can make room, and a double click sends only one person home" {
  set_time_limit(120s)
  tab = open_tab("/")
  tab.set_reduced_motion(true)
  tab.resize(each(390, 1280), 800)
  resume(tab, filled(130))
  tab.click(card("Vik and Omar"))
  expect is_step_clear(tab) and badges_on_lines(tab) == []
  tab.double_click(person("Mina"))
  expect tab.texts(css(".going .name")) == ["Mina, 6"]
  for name in ["Nell", "Tariq"] { tab.click(person(name)) }
  expect tab.texts(css("#total")) == ["43 points"]
}
