import test_tabs { css }
import ../pages { busy_day, open_sheet }
import ../rules/hours { Hours }
import ../rules/lanes { KeepOpen }

with test_tabs

test "the route goes from the plant through each stop and back" {
  tab = open_sheet(busy_day())
  expect tab.attribute(css(".route"), "d") == "M29 29H61V29H285V29H317V29H29V29"
  expect tab.attribute(css(".pin.flagged"), "transform") == "translate(320 32)"
  expect tab.attribute(css(".pin.crew-0"), "transform") == "translate(96 96)"
}

test "a road with lane hours is marked along its length" {
  (road, path) = each((Road.street(3), "M32 96H512"), (Road.avenue(4), "M128 32V384"))
  var sheet = busy_day()
  sheet.city.keep_open.push(KeepOpen { road, hours: Hours { from: 420, to: 540 } })
  expect open_sheet(sheet).attribute(css(".road.busy"), "d") == path
}
