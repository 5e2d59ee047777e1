import test_tabs { BrowserTab, css }
import ../pages { busy_day, choose, friday, go_to, open_sheet, saturday, tuesday, wait_until }
import ../rules/calendar { Calendar }
import ../rules/fixtures { ana, ana_on, march, report, sheet_of, weekday_sheet }
import ../rules/grid { Corner }
import ../rules/hours { Hours, days_after }
import ../rules/jobs { Report }
import ../rules/lanes { KeepOpen }
import ../rules/sheet { Sheet }
import ../rules/stops { Slot }
import ../rules/trucks { Crew }

test "six crews' runs are filled from a backlog of 400, with no flag" with test_tabs {
  set_time_limit(120s)
  var sheet = sheet_of(List.filled_by(400, i => {
    corner = Corner { street: i * 5 % 12 + 1, avenue: i / 3 % 16 + 1 }
    Report { ..report(0, at: corner.code(), due: i % 28 + 1), width_cm: 30 + i * 7 % 70 }
  }))

  for _ in 0..5 { sheet.add_crew(Crew { ..ana, capacity_kg: 1000 }) }
  tab = open_sheet(sheet, at: "06:00")
  tab.click("Fill the runs")
  expect tab.count(css(".run .stop")) > 60 and tab.count(css(".flag")) == 0
  expect tab.count(css(".facts")) == 400
  tab.click("Undo")
  expect tab.count(css(".waiting .stop")) == 400
}

test "the day that's filled is the one that's shown, and can't be in the past" with test_tabs {
  tab = open_sheet(busy_day())
  tab.click("Earlier days")
  expect tab.is_disabled("Fill the runs")
  tab.click("Later days")
  tab.click("Tuesday, March 2, 2027")
  tab.click("Fill the runs")
  expect tab.texts(css(".run .title")) == ["Cedar St at 3rd Ave"]
}

test "a card's menu doesn't slot a repair into a day that has gone" with test_tabs {
  is_past = each(false, true)
  tab = open_sheet(busy_day())
  if is_past { tab.click("Earlier days") }
  tab.click("Options for #4 Cedar St at 3rd Ave")
  expect tab.is_visible("Give to Ana")
  expect tab.is_visible("Slot in where it fits best") == not is_past
}

test "a shift that has ended takes no more work, but one that's still to come does" with test_tabs {
  steps: List<Text> = if each(false, true) {
    ["Options for #1 Alder St at 2nd Ave", "Slot in where it fits best"]
  } else {
    ["Fill the runs"]
  }

  tab = open_sheet(sheet_of([report(1, at: "A2", due: 1)]), at: "20:00")
  for step in steps { tab.click(step) }
  expect tab.count(css(".run .stop")) == 0 and tab.is_visible("1 missed")
  expect tab.is_visible("This day’s shifts have ended.")

  go_to(tab, "Setup")
  tab.click("Add a crew")
  tab.type("Name", "Bo")
  tab.type("Truck carries (kg)", "500")
  tab.type("Shift starts", "21:00")
  tab.type("Shift ends", "05:00")
  tab.click("Save")
  go_to(tab, "Dispatch")
  for step in steps { tab.click(step) }
  expect tab.texts(css(".crew-2 .timing b")) == ["21:02–21:44"]
  go_to(tab, "Promises")
  expect tab.texts(css(".stats dd")) == ["0", "0", "1", "0"]
}

test "the shifts aren't said to have ended while one hasn't, or if there are none" with test_tabs {
  var sheet = sheet_of([report(1, depth_cm: 30)])
  if each(false, true) {
    sheet.remove_crew(1)
  } else {
    sheet.add_crew(Crew { ..ana, shift: Hours { from: 1260, to: 300 } })
  }

  tab = open_sheet(sheet, at: "20:00")
  tab.click("Fill the runs")
  expect tab.is_visible("No run can take a waiting repair and be free of flags.")
}

// Ana's repair at A2 is flagged, since Alder St must stay open from 07:00. One at B2 is waiting.
fn flagged_morning(open_until: Int) -> Sheet {
  var sheet = sheet_of([report(1, at: "A2", due: 12), report(2, at: "B2", due: 12)])
  sheet.city.keep_open.push(KeepOpen {
    road: :street(1),
    hours: Hours { from: 420, to: open_until },
  })

  sheet.move_stop(1, ana_on(1))
  sheet
}

test "a flag on a repair that's been ticked off doesn't stop the planner" with test_tabs {
  tab = open_sheet(flagged_morning(450), at: "06:00")
  go_to(tab, "Job sheets")
  tab.click("Repaired #1 Alder St at 2nd Ave")
  go_to(tab, "Dispatch")
  tab.click("Fill the runs")
  expect tab.texts(css(".timing")) == ["07:02–07:44 · 260 kg left", "07:46–08:28 · 20 kg left"]
  expect tab.texts(css(".flag")) == ["Alder St must stay open 07:00–07:30"]
}

test "an unmade repair's flag stops the planner, unless the new repair clears it" with test_tabs {
  // With B2 ahead of it, A2 starts at 07:48.
  (open_until, times) = each((469, "07:02–07:44"), (450, "07:04–07:46 07:48–08:30"))
  tab = open_sheet(flagged_morning(open_until), at: "06:00")
  tab.click("Fill the runs")
  expect tab.texts(css(".timing b")).join(" ") == times
}

test "a crew that's off is shown as off, and can't be given a repair in any way" with test_tabs {
  tab = open_sheet(weekday_sheet([report(1, at: "A2", due: 12)]))
  tab.resize(1280, 1200)
  expect tab.texts(css(".run h2")) == ["Ana"]
  tab.click(saturday)
  expect tab.texts(css(".run h2")) == ["Ana Off"] and tab.texts(css(".line small")) == ["Off"]
  expect tab.is_disabled("Add a refill for Ana")
  tab.drag(css(".waiting .facts"), css(".run .cards"))
  expect tab.is_visible("Ana is off on this day.")
  tab.click("Options for #1 Alder St at 2nd Ave")
  expect not tab.is_visible("Give to Ana")
  tab.press("escape")
  expect tab.count(css(".waiting .stop")) == 1 and tab.is_disabled("Undo")
}

test "the planner says that no crew is working, or that the others have gone home" with test_tabs {
  steps: List<Text> = if each(false, true) {
    ["Options for #1 Alder St at 2nd Ave", "Slot in where it fits best"]
  } else {
    ["Fill the runs"]
  }

  // The second crew's night shift would still be to come, if it worked on Mondays.
  var sheet = weekday_sheet([report(1, at: "A2", due: 12)])
  sheet.add_crew(Crew {
    ..ana,
    shift: Hours { from: 1260, to: 300 },
    calendar: Calendar { weekdays: [2] },
  })

  tab = open_sheet(sheet, at: "20:00")
  for step in steps { tab.click(step) }
  expect tab.is_visible("This day’s shifts have ended.")
  expect not tab.is_visible("No crew is working on this day.")
  tab.click(saturday)
  for step in steps { tab.click(step) }
  expect tab.is_visible("No crew is working on this day.")
  expect tab.count(css(".waiting .stop")) == 1 and tab.is_disabled("Undo")
}

test "a repair that's put off on Friday goes to Monday" with test_tabs {
  tab = open_sheet(weekday_sheet([report(1, at: "A2", due: 12)]))
  tab.click(friday)
  for choice in ["Give to Ana", "Put off by a day"] {
    choose(tab, "#1 Alder St at 2nd Ave", choice)
  }

  go_to(tab, "Reports")
  expect tab.texts(css(".plan")) == ["Ana, Mar 8"]
}

test "a repair that's put off goes to a run that isn't over" with test_tabs {
  set_time_limit(120s)
  (is_ahead, time, works_tuesday, plan) = each(
    (false, "09:00", true, "Ana, today"),
    (false, "15:00", true, "Ana, tomorrow"),
    (false, "15:00", false, "Ana, Mar 3"),
    (true, "09:00", true, "Ana, Mar 5"),
  )
  var sheet = sheet_of([report(1, at: "A2", due: 12)]), crew = ana
  crew.calendar.switch_day(march(2), works_tuesday)
  sheet.save_crew(crew)
  sheet.move_stop(1, Slot { crew: 1, day: days_after(march(1), if is_ahead { 3 } else { -4 }) })
  tab = open_sheet(sheet)
  wait_until(time)
  if not is_ahead { tab.click("Earlier days") }
  tab.click(if is_ahead { "Thursday, March 4, 2027" } else { "Thursday, February 25, 2027" })
  choose(tab, "#1 Alder St at 2nd Ave", "Put off by a day")
  go_to(tab, "Reports")
  expect tab.texts(css(".plan")) == [plan]
}

test "a run that's over keeps its stops on a day off, but is offered no refill" with test_tabs {
  var sheet = busy_day()
  is_off = each(false, true)
  if is_off {
    sheet.save_crew(Crew { ..ana, calendar: Calendar { weekdays: [2] } })
  }

  tab = open_sheet(sheet, at: "20:00")
  expect tab.count(css(".run .stop")) == 3 and tab.count(css(".bar")) == 3
  expect tab.count(css(".offer")) == (if is_off { 0 } else { 1 })
}

// These are read from the cards, with any time that a stop is delayed to after its own.
fn times(tab: BrowserTab) -> List<Text> { tab.texts(css(".timing b, .not-before")) }

fn four_due_today() -> Sheet {
  sheet_of(["A2", "C2", "E2", "G2"].map(at => report(0, at: at, due: 1)))
}

test "with an hour of the shift left, repairs that don't fit in it stay missed" with test_tabs {
  tab = open_sheet(four_due_today())
  wait_until("14:00")
  tab.click("Fill the runs")
  expect tab.count(css(".run .stop")) == 0 and tab.is_visible("4 missed")
}

test "with two hours left, the crew loads afresh and makes two of the four" with test_tabs {
  tab = open_sheet(four_due_today())
  wait_until("13:00")
  tab.click("Fill the runs")
  expect times(tab)[..2] == ["13:00–13:20", "Not before 13:00"] and times(tab).size == 4
  titles = tab.texts(css(".run .title"))
  expect titles[0] == "Fresh load at the plant"
  expect titles[1..].sorted() == ["Alder St at 2nd Ave", "Cedar St at 2nd Ave"]
  expect tab.is_visible("Back at 14:56") and tab.is_visible("2 missed")
  expect tab.texts(css(".waiting .title")) == ["Elm St at 2nd Ave", "Grove St at 2nd Ave"]
}

test "a repair that's slotted in at 11:00 follows the morning's, from 11:00" with test_tabs {
  set_time_limit(120s)
  var sheet = sheet_of([report(1, at: "A2", due: 12), report(2, at: "A5", due: 12)])
  sheet.move_stop(1, ana_on(1))
  tab = open_sheet(sheet)
  wait_until("11:00")
  choose(tab, "#2 Alder St at 5th Ave", "Slot in where it fits best")
  planned = times(tab)
  expect planned == ["07:02–07:44", "11:02–11:22", "Not before 11:00", "11:30–12:12"]
  expect tab.is_visible("Back at 12:20") and tab.is_visible("2 repairs · 480 kg · 20 min driving")
  go_to(tab, "Job sheets")
  expect tab.texts(css("time, .caution")) == ["07:00"] + planned + ["12:20"]

  wait_until("12:00")
  tab.reload()
  expect times(tab) == planned
  choose(tab, "#2 Alder St at 5th Ave", "Put off by a day")
  tab.click(tuesday)
  expect times(tab) == ["07:08–07:50"]
}

test "a stop keeps the time when it was added, until it leaves its run" with test_tabs {
  set_time_limit(120s)
  var sheet = sheet_of([report(1, at: "A5", due: 12), report(2, at: "A2", due: 12)])
  sheet.save_crew(Crew { ..ana, hot_minutes: 480 })
  sheet.move_stop(1, ana_on(1))
  sheet.set_hold_up(1, 100)
  tab = open_sheet(sheet, at: "09:00")
  tab.click("Fill the runs")
  expect times(tab) == ["07:08–09:30", "09:36–10:18"] and tab.is_visible("Back at 10:20")

  choose(tab, "#1 Alder St at 5th Ave", "Held up")
  tab.type("Minutes lost", "0")
  tab.click("Save")
  expect times(tab) == ["07:08–07:50", "09:06–09:48", "Not before 09:00"]
  go_to(tab, "Job sheets")
  expect tab.texts(css(".caution")) == ["Not before 09:00"]

  go_to(tab, "Dispatch")
  for item in ["Take out of the run", "Give to Ana"] { choose(tab, "#2 Alder St at 2nd Ave", item) }
  expect times(tab) == ["07:08–07:50", "07:56–08:38"]
}

// It's 11:00, and Ana's run has had A2. A5 has just been slotted in, after a fresh load.
fn slotted_in_at_eleven() -> BrowserTab {
  var sheet = sheet_of([report(1, at: "A2", due: 12), report(2, at: "A5", due: 12)])
  sheet.move_stop(1, ana_on(1))
  tab = open_sheet(sheet, at: "11:00")
  choose(tab, "#2 Alder St at 5th Ave", "Slot in where it fits best")
  tab
}

test "the planner's fresh load keeps its not-before time as a top-up" with test_tabs {
  tab = slotted_in_at_eleven()
  choose(tab, "Fresh load at the plant", "Make it a top-up")
  expect times(tab) == ["07:02–07:44", "11:02–11:12", "Not before 11:00", "11:20–12:02"]
  expect tab.texts(css(".run li:nth-child(3) .flag")) == ["Mix too cold after 10:00"]
  expect tab.is_visible("Back at 12:10")
}

test "without the planner's refill, its repair shows its own not-before time" with test_tabs {
  tab = slotted_in_at_eleven()
  choose(tab, "Fresh load at the plant", "Take out of the run")
  expect times(tab) == ["07:02–07:44", "11:06–11:48", "Not before 11:00"]
  expect tab.texts(css(".run li:nth-child(2) .flag")) == ["Mix too cold after 10:00"]
  expect tab.is_visible("Back at 11:56") and tab.is_visible("2 repairs · 480 kg · 16 min driving")
}

test "a run whose flagged stop has begun takes no more until that's ticked off" with test_tabs {
  tab = open_sheet(flagged_morning(450), at: "11:00")
  tab.click("Fill the runs")
  expect times(tab) == ["07:02–07:44"] and tab.is_disabled("Undo")
  go_to(tab, "Job sheets")
  tab.click("Repaired #1 Alder St at 2nd Ave")
  go_to(tab, "Dispatch")
  tab.click("Fill the runs")
  expect tab.texts(css(".run .title"))[1..] == ["Fresh load at the plant", "Birch St at 2nd Ave"]
  expect times(tab) == ["07:02–07:44", "11:02–11:22", "Not before 11:00", "11:26–12:08"]
  expect tab.is_visible("Back at 12:12")
}

test "a refill can be put off to a run that has nothing else" with test_tabs {
  var sheet = sheet_of([report(1, at: "A2", due: 12)])
  sheet.move_stop(1, ana_on(1))
  tab = open_sheet(sheet, at: "09:00")
  tab.click("Add a refill for Ana")
  choose(tab, "Fresh load at the plant", "Put off by a day")
  tab.click(tuesday)
  expect tab.texts(css(".run .title")) == ["Fresh load at the plant"]
  expect times(tab) == ["07:00–07:20"] and tab.is_visible("Back at 07:20")
}
