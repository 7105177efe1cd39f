import test_tabs { css, open_tab }

test "a family starts as you and your parents" with test_tabs {
  tab = open_tab("/")
  expect tab.texts(css(".person .label")) == ["you", "mother", "father"]
}
