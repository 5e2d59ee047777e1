import test_tabs { css }
import ../pages { busy_day, choose, open_sheet, wait_until }

with test_tabs

test "a repair that's put off is in the next day's run" {
  tab = open_sheet(busy_day())
  choose(tab, "#3 Alder St at 10th Ave", "Put off by a day")
  expect tab.texts(css(".day .count")) == ["2", "1"]
  tab.click("Tuesday, March 2, 2027")
  expect tab.texts(css(".timing b")) == ["07:18–08:00"]
  choose(tab, "#4 Cedar St at 3rd Ave", "Slot in where it fits best")
  expect tab.texts(css(".day .count")) == ["2", "2"]
}

test "the arrows go just past the days that are shown" {
  tab = open_sheet(busy_day())
  tab.click("Earlier days")
  expect tab.texts(css(".day[aria-pressed=true] small")) == ["Feb 28"]
  tab.click("Later days")
  expect tab.texts(css(".day[aria-pressed=true] b")) == ["Today"]
}

test "a page that's left open moves on at midnight" {
  tab = open_sheet(busy_day(), at: "23:00")
  wait_until("00:02")
  expect tab.texts(css(".day[aria-pressed=true] small")) == ["Mar 2"]
  expect tab.texts(css(".waiting .due")) == ["due today"]
}
