// These need a real browser, since they measure text.
import test_tabs { BrowserTab, css, open_tab }
import ./game_helpers { saved_game }
import ./page_helpers { resume }
import ./record { Record, longest_name }

with test_tabs

// Shows the end of a game that someone of this name sat out. The first edition is quick to replay.
fn pose_as(tab: BrowserTab, name: Str) {
  var record = Record { ..saved_game(3, edition: :first), name }
  record.sit_out()
  resume(tab, record)
}

// You sit between your parents, and each placard has a shadow and a face.
fn is_on_placard(tab: BrowserTab) -> Bool {
  tab.bounding_boxes(css(".placard .name"))[1].width
    <= tab.bounding_boxes(css(".placard rect"))[3].width
}

test "a name in wide letters stays on its placard" {
  set_time_limit(120s)
  tab = open_tab("/")
  pose_as(tab, "ШАМИЛЬ ЖУКОВ")
  expect is_on_placard(tab)
}

// In the tree, your mother and father are as close as two people ever stand.
fn is_clear_of_neighbors(tab: BrowserTab) -> Bool {
  faces = tab.bounding_boxes(css(".person .frame"))
  tab.bounding_box(css(".founder .name")).width <= (faces[2].x - faces[1].x).abs()
}

test "any name fits its place, in the photograph and in the tree" {
  set_time_limit(120s)
  tab = open_tab("/")
  shows_tree = each(false, true)
  pose_as(tab, "Ada")
  if shows_tree { tab.click("Tree") }
  for letter in ["a", "m", "w", "O", "M", "W", "Ö", "ш", "Ж", "語", "😀"] {
    for name in [letter.repeat(6), letter.repeat(longest_name)] {
      pose_as(tab, name)
      fits = if shows_tree { is_clear_of_neighbors(tab) } else { is_on_placard(tab) }
      expect (name, fits) == (name, true)
    }
  }
}
