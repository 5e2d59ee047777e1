import ../fixtures { ana, ana_on, march, report, run_ids, sheet_of, waiting_ids, weekday_sheet }
import ../hours { Hours }

test "a repair that's put in one run leaves the other" {
  var sheet = sheet_of([report(1), report(2), report(3)])
  sheet.move_stop(2, ana_on(1))
  sheet.move_stop(1, ana_on(1))
  sheet.move_stop(3, ana_on(1), ahead_of: 1)
  expect run_ids(sheet, 1) == [2, 3, 1] and waiting_ids(sheet) == []
  sheet.move_stop(3, ana_on(2))
  sheet.move_stop(2, none)
  expect run_ids(sheet, 1) == [1] and run_ids(sheet, 2) == [3] and waiting_ids(sheet) == [2]
}

test "a refill that leaves its run is gone" {
  var sheet = sheet_of([report(1)])
  sheet.add_refill(:fresh, ana_on(1))
  expect run_ids(sheet, 1) == [2]
  sheet.move_stop(2, none)
  expect sheet.stops.size == 1
}

test "neither a repair nor a refill joins a run on a day off" {
  var sheet = weekday_sheet([report(1), report(2)])
  sheet.move_stop(2, ana_on(5))
  sheet.add_refill(:fresh, ana_on(5))
  before = sheet
  for id in 1..=3 { sheet.move_stop(id, ana_on(6)) }
  sheet.add_refill(:top_up, ana_on(6))
  expect sheet == before and run_ids(sheet, 5) == [2, 3]
}

test "a repair that's put off can join last night's run, until that shift ends" {
  (minute, day) = each((299, 4), (300, 5))
  var sheet = sheet_of([report(1)])
  sheet.save_crew(Crew { ..ana, shift: Hours { from: 1380, to: 300 } })
  sheet.move_stop(1, ana_on(1))
  sheet.put_off(1, Now { day: march(5), minute })
  expect sheet.stop(1)?.slot == ana_on(day)
}
