// These need a real browser, since they measure text.
import json
import test_tabs { BrowserTab, css, open_tab }
import ./record { Record }

with test_tabs

// Shows the end of a game that someone of this name sat out.
fn pose_as(tab: BrowserTab, name: Str) {
  var record = Record { deal: 3, name, sex: :female, style: 0 }
  record.sit_out()
  tab.store(:local, "game", json.encode(record))
}

// You sit between your parents, and each placard has a shadow and a face.
fn is_on_placard(tab: BrowserTab) -> Bool {
  tab.bounding_boxes(css(".placard .name"))[1].width
    <= tab.bounding_boxes(css(".placard rect"))[3].width
}

test "a name in wide letters stays on its placard" {
  set_time_limit(120s)
  tab = open_tab("/")
  pose_as(tab, "ШАМИЛЬ ЖУКОВ")
  expect is_on_placard(tab)
}
