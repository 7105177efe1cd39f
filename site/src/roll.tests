import test_tabs { BoundingBox, BrowserTab, css, open_tab }
import ./game_helpers { saved_game }
import ./page_helpers { is_inside, resume }
import ./record { Record }

with test_tabs

fn listed(tab: BrowserTab) -> List<Text> { tab.texts(css(".roll li")) }

// A sister, her husband, his second wife, that wife's second wife, her brother and his wife.
fn far_in_laws() -> Record {
  var record = saved_game(686587, [
    "discard Idris", "discard Malik", "discard Flo", "discard Saul", "discard Keiko",
    "Amara to Robin", "discard Lars", "Cyrus to Amara", "discard Nico", "Priya to Cyrus",
    "Ida to Priya", "Arlo to Ida", "Lena to Arlo",
  ])
  record.sit_out()
  record
}

test "the list gives each row that has anyone in it, from left to right" {
  tab = open_tab("/")
  resume(tab, far_in_laws())
  expect tab.texts(css(".roll h3")) == ["Middle row", "Front row"]
  expect listed(tab) == [
    "Tariq, 51, father",
    "Priya, 51, brother-in-law's second wife",
    "Ida, 61, brother-in-law's second wife's second wife",
    "Arlo, 57, brother-in-law's second wife's brother-in-law",
    "Uma, 49, mother",
    "Amara, 29, sister",
    "Robin, 27, you",
    "Cyrus, 49, brother-in-law",
    "Lena, 46, brother-in-law's second wife's brother-in-law's wife",
  ]
  tab.click("Nadia's family")
  expect listed(tab).size == 16 and listed(tab).has("Nadia, 27, your rival")
  tab.click("Tree")
  expect listed(tab) == []
}

// What the placards say, from the back row to the front and from left to right on the screen.
fn on_placards(tab: BrowserTab) -> List<Text> {
  var found = List<((F64, F64), Text)>()
  for at in 1..=16 {
    seat = "#photo > .seat:nth-last-of-type({at})"
    [name] = tab.texts(css("{seat} .name")) else continue
    chair = tab.bounding_boxes(css("{seat} > :first-child"))[0]
    found.push(((chair.y.round(), chair.x), "{name}, {tab.texts(css("{seat} .label")).join(" ")}"))
  }

  found.sort_with((a, b) => a.0.0 < b.0.0 or (a.0.0 == b.0.0 and a.0.1 < b.0.1))
  found.map(it => it.1)
}

test "each list says just what its photograph's placards do, as they sit, in every take" {
  set_time_limit(120s)
  tab = open_tab("/")
  tab.set_reduced_motion(true)
  resume(tab, far_in_laws())
  for family in ["Your family", "Nadia's family", "Ezra's family"] {
    tab.click(family)
    for _ in 0..2 {
      expect listed(tab) == on_placards(tab) and Set.of(listed(tab)).size == listed(tab).size
      tab.click("Take another")
    }
  }
}

test "the longest label is as large as the others and all in sight, on a laptop and a phone" {
  set_time_limit(120s)
  tab = open_tab("/")
  tab.resize(each(1366, 390), 800)
  resume(tab, far_in_laws())
  heights = tab.bounding_boxes(css(".roll b")).map(it => it.height)
  expect heights.size == 9 and heights.all(it => it == heights[0] and it >= 16.0)
  roll = tab.bounding_box(css(".roll"))
  expect tab.bounding_boxes(css(".roll li")).all(it => is_inside(it, roll))
  expect is_inside(roll, tab.bounding_box(css(".gallery")))
  expect not tab.overflows_horizontally(css("html"))
}

test "on a phone, a game ends with the verdict and the photograph both in sight" {
  set_time_limit(120s)
  tab = open_tab("/")
  tab.resize(360, 740)
  resume(tab, far_in_laws())
  screen = BoundingBox { x: 0.0, y: 0.0, width: 360.0, height: 740.0 }
  expect tab.bounding_boxes(css("#verdict, #photo")).all(it => is_inside(it, screen))
}
