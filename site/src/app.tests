import test_tabs { css, open_tab }

with test_tabs

test "a first visit shows the example, with trouble in each run" {
  tab = open_tab("/")
  expect tab.count(css(".pin")) == 21
  expect tab.texts(css(".pin.flagged")) == ["4", "5", "4", "2"]
}
