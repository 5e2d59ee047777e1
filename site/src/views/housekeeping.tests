import test_tabs { css }
import ../pages { busy_day, go_to, open_example, open_sheet, tuesday }
import ../rules/fixtures { march }
import ../rules/hours { days_after }
import ../rules/stops { Slot }

with test_tabs

test "the example is cleared only after a yes, and stays gone until it's asked for" {
  tab = open_example()
  go_to(tab, "Setup")
  tab.click("Clear all reports")
  tab.click("Cancel")
  expect tab.is_visible("5 missed")
  tab.click("Clear all reports")
  tab.click("Clear")
  tab.reload()
  expect tab.count(css(".stop")) == 0 and tab.count(css(".run")) == 3
  go_to(tab, "Setup")
  tab.click("Load the example")
  tab.click("Replace")
  expect tab.is_visible("5 missed")
}

test "forgetting the past keeps a repair that was never ticked off, and today's" {
  shows_tomorrow = each(false, true)
  var sheet = busy_day()
  yesterday = days_after(march(1), -1)
  day_before = days_after(yesterday, -1)
  sheet.move_stop(1, Slot { crew: 1, day: day_before })
  sheet.move_stop(2, Slot { crew: 1, day: yesterday })
  sheet.set_repaired(1, day_before)
  sheet.set_repaired(3, march(1))
  tab = open_sheet(sheet)
  if shows_tomorrow { tab.click(tuesday) }
  go_to(tab, "Setup")
  tab.click("Forget finished repairs")
  expect tab.is_visible("Forgot 1 finished repair from before today.")
  go_to(tab, "Reports")
  expect tab.texts(css(".plan"))
    == ["Not in a run", "Ana, yesterday: Not ticked off", "Repaired today"]
}
