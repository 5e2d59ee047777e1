import test_tabs { css }
import ../pages { busy_day, open_sheet }

with test_tabs

test "the route goes from the plant through each stop and back" {
  tab = open_sheet(busy_day())
  expect tab.attribute(css(".route"), "d") == "M29 29H61V29H285V29H317V29H29V29"
  expect tab.attribute(css(".pin.flagged"), "transform") == "translate(320 32)"
  expect tab.attribute(css(".pin.crew-0"), "transform") == "translate(96 96)"
}
