import test_tabs { css, role }
import ../pages { busy_day, open_sheet }

with test_tabs

test "a new report is estimated as it's typed, and waits in the order of its date" {
  tab = open_sheet(busy_day())
  tab.click("Add a report")
  tab.type("Grid position", "f7")
  tab.type("The hole is in", "7th Ave")
  tab.click("Car tire")
  expect tab.is_visible("About 82 kg and 23 min")
  tab.type("Promised by", "2027-03-01")
  tab.click("Save")
  expect tab.texts(css(".waiting .title"))[0] == "7th Ave at Fir St"
  expect tab.texts(css(".waiting .facts"))[0] == "#5 · F7 · 82 kg · due today"
}

test "a report that's off the grid or too deep isn't saved, and Cancel forgets it" {
  tab = open_sheet(busy_day())
  tab.click("Add a report")
  tab.type("Grid position", "Z9")
  tab.click("Bathtub")
  tab.click("Save")
  expect tab.texts(css("dialog p.danger"))
    == ["A position is a letter and a number, from A1 to L16."]
  tab.type("Grid position", "B9")
  tab.type("Depth (cm)", "41")
  tab.click("Save")
  expect tab.is_visible(role(:button, "Save"))
  tab.click("Cancel")
  expect tab.count(css(".waiting .stop")) == 1
  tab.click("Add a report")
  expect tab.value("Grid position") == ""
}
