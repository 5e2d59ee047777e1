import test_tabs { css, open_blank_tab, open_tab }
import ./pages { busy_day, dawn, go_to, open_sheet }

with test_tabs

test "a first visit shows the example, with trouble in each run" {
  tab = open_tab("/")
  expect tab.count(css(".pin")) == 21
  expect tab.texts(css(".pin.flagged")) == ["4", "5", "4", "2"]
}

test "filling the runs is one step, to undo and redo" {
  tab = open_blank_tab()
  tab.set_time_zone(dawn)
  tab.visit("/")
  tab.click("Fill the runs")
  expect tab.is_visible("Slotted in 9 repairs, with 0 still waiting.")
  tab.press("ctrl+z")
  expect tab.count(css(".waiting .stop")) == 9 and tab.is_disabled("Undo")
  tab.click("Redo")
  expect tab.is_visible("Nothing is waiting.")
}

test "a change in another tab shows here, and can't be undone from here" {
  tab = open_sheet(busy_day())
  tab.click("Add a refill for Ana")
  expect tab.is_enabled("Undo")
  open_tab("/").click("Add a refill for Ana")
  expect tab.count(css(".run .stop")) == 5 and tab.is_disabled("Undo")
}

test "a damaged sheet isn't passed off as the example" {
  tab = open_tab("/")
  tab.store(:local, "sheet", "[")
  expect tab.is_visible("Your saved sheet couldn’t be read, so this is the example.")
}

test "every screen fits a phone" {
  tab = open_tab("/")
  tab.resize(390, 800)
  for screen in Screen.all {
    go_to(tab, screen.title)
    expect not tab.overflows_horizontally(css("html"))
  }

  expect not tab.overflows_horizontally(css(".screens"))
}

test "random use never breaks the page" {
  set_time_limit(120s)
  open_tab("/").run_random_steps(60)
}
