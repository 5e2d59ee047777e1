import test_tabs { css }
import ../pages { open_example }

with test_tabs

test "one pair is merged and one is kept, and neither is asked about again" {
  tab = open_example()
  tab.click("2 possible duplicates")
  expect tab.texts(css("dialog b")) == ["#2 Cedar St at 3rd Ave", "#15 Cedar St at 4th Ave"]
  tab.click("Keep both")
  expect tab.texts(css(".outcome")) == ["Merged, it takes 174 kg once, and is due today."]
  tab.click("Merge")
  expect tab.texts(css(".waiting .facts"))[0] == "#13 · K8 · 174 kg · due today · 2 reports"
  tab.reload()
  expect tab.count(css(".waiting .stop")) == 8 and not tab.screen().contains("possible duplicate")
}

test "a double click doesn't answer for the next pair too" {
  tab = open_example()
  tab.click("2 possible duplicates")
  tab.double_click("Merge")
  expect tab.is_visible("1 left to check")
}
