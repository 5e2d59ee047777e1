import test_tabs { css, wait }
import ../pages { bos_tuesday, busy_day, go_to, open_sheet, saturday, tuesday, wait_until }
import ../rules/fixtures { ana_on, march, report, weekday_ana, weekday_sheet }
import ../rules/hours { Hours, days_after }
import ../rules/lanes { KeepOpen }
import ../rules/stops { Slot }

with test_tabs

test "a crew's sheet gives its stops in order, with what to lay and load" {
  var sheet = busy_day()
  sheet.add_refill(:top_up, ana_on(1), ahead_of: 2)
  sheet.add_refill(:fresh, ana_on(1), ahead_of: 3)
  tab = open_sheet(sheet)
  go_to(tab, "Job sheets")
  expect tab.texts(css("time")).join(" ")
    == "07:00 07:02–07:44 07:46–07:56 08:12–08:54 09:10–09:30 09:48–10:30 10:48"
  expect tab.texts(css(".instruction")) == [
    "Leave the plant with 500 kg. Lay it by 10:00.",
    "A2 · #1 · Lay 240 kg, leaving 260 kg.",
    "Add 240 kg. It still has to be laid by 10:00.",
    "A9 · #2 · Lay 240 kg, leaving 260 kg.",
    "Tip out 260 kg and load 500 kg. Lay it by 12:30.",
    "A10 · #3 · Lay 240 kg, leaving 260 kg.",
  ]
}

test "a printed sheet keeps its flags, and loses the controls" {
  tab = open_sheet(busy_day())
  go_to(tab, "Job sheets")
  expect tab.is_visible("Print")
  tab.set_printing(true)
  expect tab.is_visible("Check with dispatch: Mix runs out, 220 kg short.")
  expect not tab.is_visible("Print")
}

test "the next morning, what wasn't ticked off is settled either way" {
  (answer, counts) = each(("Back to waiting", "1 2 0 1"), ("All repaired", "1 0 0 3"))
  tab = open_sheet(busy_day(), at: "23:00")
  go_to(tab, "Job sheets")
  tab.click("Repaired #1 Alder St at 2nd Ave")
  go_to(tab, "Dispatch")
  wait_until("00:02")
  expect tab.has_text(css(".notice"), "shifts that have ended: 2 repairs.")
  tab.click(answer)
  expect tab.count(css(".notice")) == 0
  go_to(tab, "Promises")
  expect tab.texts(css(".stats dd")).join(" ") == counts
}

test "tomorrow's sheet tells the crew where to wait, and can't be ticked off yet" {
  var sheet = busy_day()
  sheet.city.keep_open.push(KeepOpen { road: :street(3), hours: Hours { from: 420, to: 480 } })
  sheet.move_stop(4, ana_on(2))
  sheet.set_waits_for_lane(4, true)
  tab = open_sheet(sheet)
  go_to(tab, "Job sheets")
  tab.click("Tuesday, March 2, 2027")
  expect tab.is_visible("Arrive at 07:08, and wait until 08:00 to close the lane.")
  expect tab.is_disabled("Repaired #4 Cedar St at 3rd Ave")
}

test "each crew that has stops gets a sheet of its own" {
  var sheet = bos_tuesday()
  sheet.move_stop(4, ana_on(2))
  tab = open_sheet(sheet)
  go_to(tab, "Job sheets")
  tab.click(tuesday)
  expect tab.texts(css("article h2, article h3")) == [
    "Ana’s run",
    "1. Cedar St at 3rd Ave",
    "Bo’s run",
    "1. Alder St at 2nd Ave",
    "2. Alder St at 9th Ave",
    "3. Alder St at 10th Ave",
  ]
}

test "a repair that's ticked off by mistake is a missed promise again once it's unticked" {
  tab = open_sheet(busy_day())
  go_to(tab, "Job sheets")
  tab.click("Repaired #3 Alder St at 10th Ave")
  expect not tab.is_visible("1 missed")
  tab.click("Repaired #3 Alder St at 10th Ave")
  expect tab.is_visible("1 missed")
}

test "a past run can be settled while a still earlier day is shown" {
  var sheet = busy_day()
  sheet.move_stop(1, Slot { crew: 1, day: days_after(march(1), -1) })
  tab = open_sheet(sheet)
  tab.click("Earlier days")
  tab.click("Saturday, February 27, 2027")
  tab.click("All repaired")
  go_to(tab, "Reports")
  expect tab.texts(css(".plan")).has("Repaired yesterday")
}

test "the job sheets say who's off" {
  var sheet = bos_tuesday()
  sheet.save_crew(weekday_ana())
  tab = open_sheet(sheet)
  go_to(tab, "Job sheets")
  expect tab.count(css(".notice")) == 0
  tab.click(saturday)
  expect tab.texts(css(".notice")) == ["Ana is off on this day."]
}

test "a ticked-off repair stays on a day off, until it's unticked" {
  var sheet = weekday_sheet([report(1, at: "A2", due: 12), report(2, at: "A5", due: 12)])
  for id in 1..=2 { sheet.move_stop(id, ana_on(1)) }
  sheet.set_repaired(1, march(1))
  tab = open_sheet(sheet)
  tab.click("Ana is working")
  expect tab.is_visible("1 repair went back to waiting.")
  go_to(tab, "Reports")
  expect tab.texts(css(".plan")) == ["Repaired today", "Not in a run"]
  go_to(tab, "Job sheets")
  tab.click("Repaired #1 Alder St at 2nd Ave")
  go_to(tab, "Dispatch")
  expect tab.texts(css(".waiting .title")) == ["Alder St at 2nd Ave", "Alder St at 5th Ave"]
}
