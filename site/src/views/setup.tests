import test_tabs { css, open_tab }
import ../pages { anas_tuesday, busy_day, go_to, open_example, open_sheet, saturday, tuesday }
import ../rules/fixtures { ana, ana_on, march, report, sheet_of }
import ../rules/hours { days_after }
import ../rules/stops { Slot }
import ../rules/trucks { Crew }

with test_tabs

test "a larger truck and a later start change the run" {
  tab = open_sheet(busy_day())
  go_to(tab, "Setup")
  tab.click("Change Ana")
  tab.type("Truck carries (kg)", "750")
  tab.type("Shift starts", "08:30")
  tab.click("Save")
  go_to(tab, "Dispatch")
  expect tab.texts(css(".timing"))[2] == "10:12–10:54 · 30 kg left" and tab.count(css(".flag")) == 0
}

test "removing a crew sends its repairs back to wait, but the last crew stays" {
  tab = open_sheet(busy_day())
  go_to(tab, "Setup")
  expect tab.is_disabled("Remove Ana")
  tab.click("Add a crew")
  expect tab.is_disabled("Save")
  tab.type("Name", "Bo")
  tab.click("Save")
  tab.click("Remove Ana")
  expect tab.texts(css(".crews small")) == ["07:00–15:00 · 1,000 kg · hot for 3 h", "Every day"]
  go_to(tab, "Dispatch")
  expect tab.count(css(".waiting .stop")) == 4 and tab.texts(css(".run h2")) == ["Bo"]
}

test "removing a crew sends back its unticked past repair, and Undo brings back its whole run" {
  var sheet = sheet_of([report(1, at: "A2", due: 12), report(2, at: "A5", due: 12)])
  sheet.add_crew(Crew { ..ana, name: "Bo" })
  for id in 1..=2 { sheet.move_stop(id, ana_on(1)) }
  sheet.add_refill(:top_up, ana_on(1), ahead_of: 2)
  sheet.set_repaired(1, march(1))
  sheet.set_hold_up(2, 30)
  tab = open_sheet(sheet, at: "16:00")
  go_to(tab, "Setup")
  tab.click("Remove Ana")
  go_to(tab, "Promises")
  expect tab.texts(css(".stats dd")) == ["0", "1", "0", "1"]
  go_to(tab, "Dispatch")
  expect tab.texts(css(".waiting .title")) == ["Alder St at 5th Ave"]
  expect not tab.is_visible("All repaired")
  tab.click("Undo")
  expect tab.texts(css(".timing b, .held"))
    == ["07:02–07:44", "07:46–07:56", "08:04–09:16", "Held up 30 min"]
  expect tab.has_text(css(".notice"), "shifts that have ended: 1 repair.")
}

test "a removed crew's repairs are exported after the others, in the order of its runs" {
  var sheet = busy_day()
  sheet.add_crew(Crew { ..ana, name: "Bo" })
  sheet.move_stop(3, ana_on(1), ahead_of: 1)
  sheet.add_report(report(5, at: "K2"))
  tab = open_sheet(sheet)
  go_to(tab, "Setup")
  tab.click("Remove Ana")
  go_to(tab, "Reports")
  tab.click("Export open reports")
  expect tab.downloads()[0].text().lines()[1..].map(line => copy line.cut(',').0)
    == ["C3", "K2", "A10", "A2", "A9"]
}

test "the plant and the travel time can change, but not to nonsense" {
  tab = open_sheet(busy_day())
  go_to(tab, "Setup")
  for (position, minutes) in [("c2", "5"), ("Z9", "0")] {
    tab.type("Plant’s grid position", position)
    tab.type("Minutes to drive a block", minutes)
    tab.press("tab")
  }

  expect tab.value("Plant’s grid position") == "C2"
  go_to(tab, "Dispatch")
  expect tab.texts(css(".timing b"))[0] == "07:10–07:52"
}

test "a double click removes only one crew" {
  tab = open_example()
  go_to(tab, "Setup")
  tab.double_click("Remove Alvarez")
  expect tab.count(css(".crews li")) == 2
}

test "taking a weekday away empties its runs in one step, apart from one that's over" {
  var sheet = anas_tuesday()
  id = sheet.add_report(report(4, at: "C3", due: 12))
  sheet.move_stop(id, Slot { crew: 1, day: days_after(march(2), -7) })
  tab = open_sheet(sheet)
  tab.click(tuesday)
  go_to(tab, "Setup")
  tab.click("Change Ana")
  tab.click("Tuesday")
  tab.click("Save")
  expect tab.is_visible("3 repairs went back to waiting.")
  expect tab.texts(css(".working-days")) == ["Mon, Wed, Thu, Fri"]

  go_to(tab, "Dispatch")
  expect tab.count(css(".waiting .stop")) == 3 and tab.count(css(".run .stop")) == 0
  expect tab.has_text(css(".notice"), "shifts that have ended: 1 repair.")
  tab.click("Undo")
  expect tab.count(css(".run .stop")) == 4 and tab.is_disabled("Undo")
  go_to(tab, "Setup")
  expect tab.texts(css(".working-days")) == ["Mon, Tue, Wed, Thu, Fri"]
}

test "a crew can't be saved without a weekday" {
  tab = open_sheet(anas_tuesday())
  go_to(tab, "Setup")
  tab.click("Change Ana")
  for weekday in ["Monday", "Tuesday", "Wednesday", "Thursday", "Friday"] { tab.click(weekday) }
  expect tab.is_disabled("Save") and tab.is_visible("A crew works on at least one weekday.")
  tab.click("Sunday")
  tab.click("Save")
  tab.reload()
  go_to(tab, "Setup")
  expect tab.texts(css(".working-days")) == ["Sun"]
}

test "saving a crew keeps its switched dates, even one from another tab meanwhile" {
  tab = open_sheet(anas_tuesday())
  tab.click(saturday)
  tab.click("Ana is working")
  go_to(tab, "Setup")
  tab.click("Change Ana")
  open_tab("/").click("Ana is working")
  tab.click("Friday")
  tab.click("Save")
  expect tab.texts(css(".working-days")) == ["Mon, Tue, Wed, Thu · off today · working Mar 6"]
}
