import json
import test_tabs { css, open_blank_tab, open_tab, wait }
import ./pages { busy_day, go_to, open_example, open_sheet }

with test_tabs

test "a first visit shows the example, with trouble in each run" {
  tab = open_example()
  expect tab.count(css(".pin")) == 21
  expect tab.texts(css(".pin.flagged")) == ["4", "5", "4", "2"]
}

test "filling the runs is one step, to undo and redo" {
  tab = open_example(at: "06:00")
  tab.click("Fill the runs")
  expect tab.is_visible("Slotted in 9 repairs, with 0 still waiting.")
  tab.press("ctrl+z")
  expect tab.count(css(".waiting .stop")) == 9 and tab.is_disabled("Undo")
  tab.click("Redo")
  expect tab.is_visible("Nothing is waiting.")
}

test "the date and the time are the dispatcher's own, wherever she is" {
  // It's 09:00 UTC, so Ana's shift has this long to go, and the day this long.
  (zone, shift_left, day_left) = each(
    ("UTC", 6h, 15h),
    ("America/Sao_Paulo", 9h, 18h),
    ("Asia/Kathmandu", 15m, 9h + 15m),
    ("Pacific/Noumea", 0m, 4h),
    ("Pacific/Kiritimati", 0m, 1h),
  )
  tab = open_blank_tab()
  tab.set_time_zone(zone)
  tab.store(:local, "sheet", json.encode(busy_day()))
  tab.visit("/")
  if shift_left > 0m {
    wait(shift_left - 1m)
    expect not tab.is_visible("All repaired")
    wait(1m)
  }

  expect tab.is_visible("All repaired")
  wait(day_left - shift_left - 1m)
  expect tab.texts(css(".day[aria-pressed=true] small")) == ["Mar 1"]
  wait(1m)
  expect tab.texts(css(".day[aria-pressed=true] small")) == ["Mar 2"]
}

test "a change in another tab shows here, and can't be undone from here" {
  tab = open_sheet(busy_day())
  tab.click("Add a refill for Ana")
  expect tab.is_enabled("Undo")
  open_tab("/").click("Add a refill for Ana")
  expect tab.count(css(".run .stop")) == 5 and tab.is_disabled("Undo")
}

test "a damaged sheet isn't passed off as the example" {
  tab = open_example()
  tab.store(:local, "sheet", "[")
  expect tab.is_visible("Your saved sheet couldn’t be read, so this is the example.")
}

test "every screen fits a phone" {
  tab = open_example()
  tab.resize(390, 800)
  for screen in Screen.all {
    go_to(tab, screen.title)
    expect not tab.overflows_horizontally(css("html"))
  }

  expect not tab.overflows_horizontally(css(".screens"))
}

test "random use never breaks the page" {
  set_time_limit(120s)
  open_example().run_random_steps(60)
}
