import test_tabs { css, wait }
import ../pages { busy_day, open_sheet }
import ../rules/fixtures { report }

with test_tabs

test "a report is merged into a planned repair, corrected, and split off again" {
  var sheet = busy_day()
  sheet.add_report(report(5, at: "A3", depth_cm: 5, due: 4))
  tab = open_sheet(sheet)
  tab.click("Alder St at 3rd Ave")
  tab.click("Merge with #1")
  expect tab.texts(css(".job hgroup > *")) == ["#1 Alder St at 2nd Ave", "Ana, today"]
  expect tab.texts(css(".job dd")) == ["240 kg", "42 min", "Mar 4, 2027"]
  tab.click("Correct #5")
  tab.type("Depth (cm)", "11")
  tab.click("Save")
  expect tab.texts(css(".job dd")) == ["264 kg", "45 min", "Mar 4, 2027"]
  tab.click("Split off #5")
  expect tab.texts(css(".job dd")) == ["240 kg", "42 min", "Mar 10, 2027"]
  tab.click("Close")
  expect tab.texts(css(".waiting .facts"))[1] == "#5 · A3 · 264 kg · due Mar 4"
}

test "a pin opens its job, and a deleted job comes back with Undo" {
  tab = open_sheet(busy_day())
  tab.click(css(".pin.flagged"))
  expect tab.is_visible("Ana, today: Mix runs out, 220 kg short")
  tab.click("Delete #3")
  expect tab.count(css(".run .stop")) == 2
  tab.click("Undo")
  expect tab.count(css(".run .stop")) == 3 and tab.count(css(".job")) == 0
}

test "a correction that's being typed outlasts the minute's new look at the promises" {
  tab = open_sheet(busy_day())
  tab.click("Alder St at 9th Ave")
  tab.click("Correct #2")
  tab.type("Depth (cm)", "11")
  wait(2m)
  tab.click("Save")
  expect tab.texts(css(".job dd"))[0] == "264 kg"
}
