import test_tabs { becomes_true }
import ./page_helpers { discard, start }

test "the photograph is saved as a large PNG, named for the family that's shown" with test_tabs {
  set_time_limit(120s)
  tab = start()
  discard(tab, 15)
  tab.click("Hana's family")
  tab.click("Save")
  expect becomes_true(20s, () => tab.downloads().size == 1)
  file = tab.downloads()[0]
  expect file.name == "Hana and family.png" and file.body[1..4] == "PNG".bytes
  expect file.body.be32(16) == 2288 and file.body.be32(20) == 1712
}
