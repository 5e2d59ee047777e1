import test_tabs { css, open_tab }
import ../pages { busy_day, go_to, open_sheet }

with test_tabs

test "a larger truck and a later start change the run" {
  tab = open_sheet(busy_day())
  go_to(tab, "Setup")
  tab.click("Change Ana")
  tab.type("Truck carries (kg)", "750")
  tab.type("Shift starts", "08:30")
  tab.click("Save")
  go_to(tab, "Dispatch")
  expect tab.texts(css(".timing"))[2] == "10:12–10:54 · 30 kg left" and tab.count(css(".flag")) == 0
}

test "removing a crew sends its repairs back to wait, but the last crew stays" {
  tab = open_sheet(busy_day())
  go_to(tab, "Setup")
  expect tab.is_disabled("Remove Ana")
  tab.click("Add a crew")
  expect tab.is_disabled("Save")
  tab.type("Name", "Bo")
  tab.click("Save")
  tab.click("Remove Ana")
  expect tab.texts(css(".crews small")) == ["07:00–15:00 · 1,000 kg · hot for 3 h"]
  go_to(tab, "Dispatch")
  expect tab.count(css(".waiting .stop")) == 4 and tab.texts(css(".run h2")) == ["Bo"]
}

test "the plant and the travel time can change, but not to nonsense" {
  tab = open_sheet(busy_day())
  go_to(tab, "Setup")
  for (position, minutes) in [("c2", "5"), ("Z9", "0")] {
    tab.type("Plant’s grid position", position)
    tab.type("Minutes to drive a block", minutes)
    tab.press("tab")
  }

  expect tab.value("Plant’s grid position") == "C2"
  go_to(tab, "Dispatch")
  expect tab.texts(css(".timing b"))[0] == "07:10–07:52"
}

test "a double click removes only one crew" {
  tab = open_tab("/")
  go_to(tab, "Setup")
  tab.double_click("Remove Alvarez")
  expect tab.count(css(".crews li")) == 2
}
