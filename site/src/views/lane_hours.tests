import test_tabs { css }
import ../pages { busy_day, go_to, open_sheet }
import ../rules/fixtures { ana_on }

with test_tabs

test "overnight hours flag a repair that's already planned, until they're removed" {
  var sheet = busy_day()
  sheet.move_stop(4, ana_on(2))
  tab = open_sheet(sheet)
  tab.click("Tuesday, March 2, 2027")
  go_to(tab, "Setup")
  tab.click("Add hours")
  tab.type("Road", "Cedar St")
  tab.type("Every day from", "22:00")
  tab.type("Until", "07:09")
  expect tab.is_visible("That runs overnight.")
  tab.click("Save")
  expect tab.is_visible("2 missed")
  go_to(tab, "Job sheets")
  expect tab.texts(css(".caution")) == [
    "Keep Cedar St open 22:00–07:09.",
    "Check with dispatch: Cedar St must stay open 22:00–07:09.",
  ]
  go_to(tab, "Setup")
  tab.click("Remove: Cedar St stays open 22:00–07:09")
  expect tab.is_visible("1 missed")
}
