import test_tabs { css, wait }
import ../pages { bos_tuesday, busy_day, go_to, open_sheet, wait_until }
import ../rules/fixtures {
  ana, ana_on, friday_night_bo, march, report, sheet_of, thursday_cy, weekday_sheet,
}
import ../rules/hours { Hours, days_after }
import ../rules/jobs { Report }
import ../rules/lanes { KeepOpen }
import ../rules/stops { Slot }
import ../rules/trucks { Crew }

with test_tabs

test "each missed promise is listed with its reason, earliest first" {
  var sheet = busy_day()
  sheet.move_stop(4, ana_on(5))
  sheet.add_report(report(5, at: "K4", due: 1))
  sheet.add_report(report(6, at: "K9", due: 2))
  tab = open_sheet(sheet)
  expect tab.is_visible("3 missed")
  go_to(tab, "Promises")
  expect tab.texts(css(".stats dd")) == ["3", "1", "2", "0"]
  expect tab.texts(css(".missed tbody td")) == [
    "Kapok St at 4th Ave",
    "#5",
    "K4",
    "240 kg",
    "Mar 1, 2027",
    "Not in a run",
    "Cedar St at 3rd Ave",
    "#4",
    "C3",
    "120 kg",
    "Mar 2, 2027",
    "Ana, Mar 5: 3 days late",
    "Alder St at 10th Ave",
    "#3",
    "A10",
    "240 kg",
    "Mar 10, 2027",
    "Ana, today: Mix runs out, 220 kg short",
  ]
  expect tab.texts(css(".to-plan .link")) == ["Kapok St at 9th Ave"]
}

test "a missed promise names its own crew, its day and all that's wrong" {
  tab = open_sheet(bos_tuesday())
  go_to(tab, "Promises")
  expect tab.texts(css(".missed .plan"))
    == ["Bo, tomorrow: Mix runs out, 220 kg short. Mix too cold after 09:00"]
}

test "an empty sheet misses nothing" {
  tab = open_sheet(sheet_of([]))
  go_to(tab, "Promises")
  expect tab.is_visible("None, as the plan stands.")
}

test "a long list of missed promises prints whole" {
  tab = open_sheet(sheet_of(List.filled(60, report(0, due: 1))))
  go_to(tab, "Promises")
  tab.set_printing(true)
  expect tab.count(css(".missed .plan")) == 60 and tab.is_visible("#60")
}

test "a night run counts until its shift ends, and not just until midnight" {
  // The repairs end at 23:42, 00:24 and 01:06, and the mix runs out at the third.
  var sheet = sheet_of([report(1, due: 1), report(2, due: 2), report(3, due: 9)])
  sheet.save_crew(Crew { ..ana, shift: Hours { from: 1380, to: 70 } })
  for id in 1..=3 { sheet.move_stop(id, ana_on(1)) }
  tab = open_sheet(sheet, at: "23:00")
  wait_until("00:02")
  go_to(tab, "Promises")
  expect tab.texts(css(".missed .plan"))
    == ["Ana, yesterday: Not ticked off", "Ana, yesterday: Mix runs out, 220 kg short"]
  expect tab.texts(css(".stats dd")) == ["2", "0", "1", "0"]
  go_to(tab, "Dispatch")
  wait_until("01:08")
  expect not tab.is_visible("All repaired")
  wait_until("01:12")
  expect tab.is_visible("All repaired") and tab.has_text(css(".notice"), "3 repairs.")
}

test "a run is over from the minute that its shift ends, without a reload" {
  var sheet = sheet_of([report(1, at: "A2", due: 1), report(2, at: "A5", due: 3)])
  for id in 1..=2 { sheet.move_stop(id, ana_on(1)) }

  // The page is loaded partway through a minute, and looked at just either side of 15:00.
  tab = open_sheet(sheet, at: "14:45")
  wait(30s)
  tab.reload()
  go_to(tab, "Promises")
  wait(14m + 25s)
  expect tab.texts(css(".stats dd")) == ["0", "0", "2", "0"]
  wait(6s)
  expect tab.texts(css(".stats dd")) == ["1", "1", "0", "0"]
  expect tab.texts(css(".missed .link, .missed .plan"))
    == ["Alder St at 2nd Ave", "Ana, today: Not ticked off"]
  expect tab.texts(css(".to-plan .link, .to-plan .plan"))
    == ["Alder St at 5th Ave", "Ana, today: Not ticked off"]

  go_to(tab, "Dispatch")
  expect tab.has_text(css(".notice"), ": 2 repairs.")
  tab.click("All repaired")
  go_to(tab, "Reports")
  expect tab.texts(css(".plan")) == ["Repaired today", "Repaired today"]
}

// It takes 540 kg.
fn wide_hole() -> Report { Report { ..report(1, at: "A2", due: 5), width_cm: 150 } }

// Alder St is free from 08:00 until this minute of the day.
fn alder_free_until(minute: Int) -> KeepOpen {
  KeepOpen { road: :street(1), hours: Hours { from: minute, to: 480 } }
}

test "a hole that's too large for any truck is a missed promise at once" {
  tab = open_sheet(sheet_of([wide_hole()]))
  expect tab.texts(css(".waiting .flag")) == ["Too large for any truck"]
  go_to(tab, "Promises")
  expect tab.texts(css(".missed .plan")) == ["Not in a run. Too large for any truck"]

  go_to(tab, "Setup")
  tab.click("Change Ana")
  tab.type("Truck carries (kg)", "540")
  tab.click("Save")
  go_to(tab, "Promises")
  expect tab.texts(css(".stats dd")) == ["0", "1", "0", "0"]
  go_to(tab, "Dispatch")
  expect tab.count(css(".flag")) == 0
}

test "a hole whose road is never free for long enough is a missed promise at once" {
  var sheet = sheet_of([report(1, at: "A2", due: 5)])
  sheet.city.keep_open.push(alder_free_until(521))
  tab = open_sheet(sheet)
  expect tab.texts(css(".waiting .flag")) == ["Road never free for long enough"]
  go_to(tab, "Promises")
  expect tab.texts(css(".missed .plan")) == ["Not in a run. Road never free for long enough"]
}

test "a hole whose road is free for just long enough is still to plan, and fits" {
  var sheet = sheet_of([report(1, at: "A2", due: 5)])
  sheet.city.keep_open.push(alder_free_until(522))
  tab = open_sheet(sheet, at: "06:00")
  go_to(tab, "Promises")
  expect tab.texts(css(".to-plan .plan")) == ["Not in a run"]
  go_to(tab, "Dispatch")
  expect tab.count(css(".flag")) == 0
  tab.click("Fill the runs")
  expect tab.texts(css(".timing b")) == ["08:00–08:42"]
}

test "a hopeless hole in a run that's over gives each reason, and is still asked about" {
  var sheet = sheet_of([wide_hole()])
  sheet.city.keep_open.push(alder_free_until(521))
  sheet.move_stop(1, Slot { crew: 1, day: days_after(march(1), -1) })
  tab = open_sheet(sheet)
  expect tab.is_visible("All repaired")
  go_to(tab, "Promises")
  expect tab.texts(css(".missed .plan"))
    == ["Ana, yesterday: Not ticked off. Too large for any truck. Road never free for long enough"]
}

test "a long reason isn't cut off" {
  var sheet = sheet_of([wide_hole()])
  sheet.city.keep_open.push(alder_free_until(521))
  tab = open_sheet(sheet)
  go_to(tab, "Promises")
  for width in [1280, 800, 390] {
    tab.resize(width, 800)
    (reason, cell) = (tab.bounding_box(css(".plan")), tab.bounding_box(css("td:has(.plan)")))
    expect reason.x + reason.width <= cell.x + cell.width
  }
}

test "a hole that's due before its crew's next shift is a missed promise at once" {
  var sheet = sheet_of([report(1, at: "A2", due: 4), report(2, at: "A5", due: 5)])
  sheet.save_crew(friday_night_bo())
  tab = open_sheet(sheet)
  expect tab.texts(css(".waiting .flag")) == ["No crew is working in time"]
  go_to(tab, "Promises")
  expect tab.texts(css(".missed .link, .missed .plan"))
    == ["Alder St at 2nd Ave", "Not in a run. No crew is working in time"]
  expect tab.texts(css(".to-plan .link, .to-plan .plan")) == ["Alder St at 5th Ave", "Not in a run"]
}

test "only a crew whose truck could carry a repair counts as working in time" {
  var sheet = weekday_sheet([3, 4].map(due => Report { ..wide_hole(), promised: march(due) }))
  sheet.add_crew(thursday_cy())
  tab = open_sheet(sheet)
  go_to(tab, "Promises")
  expect tab.texts(css(".missed .plan")) == ["Not in a run. No crew is working in time"]
  expect tab.has_text(css(".to-plan tbody"), "Mar 4, 2027")
}
