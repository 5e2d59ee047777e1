import json
import ./drawn { DrawnSheet }
import ./fixtures {
  ana, ana_on, march, noon, report, run_ids, sheet_of, waiting_ids, weekday_ana, weekday_sheet,
}
import ./hours { Hours }
import ./merging { merge }

test "the earliest promise waits first" {
  sheet = sheet_of([report(1, due: 9), report(2, due: 3), report(3, due: 9)])
  expect waiting_ids(sheet) == [2, 1, 3]
}

test "a repair that's put in one run leaves the other" {
  var sheet = sheet_of([report(1), report(2), report(3)])
  sheet.move_stop(2, ana_on(1))
  sheet.move_stop(1, ana_on(1))
  sheet.move_stop(3, ana_on(1), before: 1)
  expect run_ids(sheet, 1) == [2, 3, 1] and waiting_ids(sheet) == []
  sheet.move_stop(3, ana_on(2))
  sheet.move_stop(2, none)
  expect run_ids(sheet, 1) == [1] and run_ids(sheet, 2) == [3] and waiting_ids(sheet) == [2]
}

test "a refill that leaves its run is gone" {
  var sheet = sheet_of([report(1)])
  sheet.add_refill(:fresh, ana_on(1))
  expect run_ids(sheet, 1) == [2]
  sheet.move_stop(2, none)
  expect sheet.stops.size == 1
}

test "a sheet reads back, unless two of its stops share an id" {
  sheet = sheet_of([report(1), report(2)])
  text = json.encode(sheet)
  expect json.try_decode<Sheet>(text) == sheet
  expect json.try_decode<Sheet>(text.replace(`"id":2`, `"id":1`)) is none
}

test "a sheet that was saved before imports were remembered still opens" {
  saved = `{"city":{"plant":{"street":1,"avenue":1},"block_minutes":2,"fresh_minutes":20,`
    + `"top_up_minutes":10,"keep_open":[]},"crews":[{"id":1,"name":"Ana","capacity_kg":500,`
    + `"hot_minutes":180,"shift":{"from":420,"to":900}}],"stops":[{"id":1,"work":{"repair":`
    + `{"reports":[{"number":1,"place":{"corner":{"street":1,"avenue":2},"along":"street"},`
    + `"width_cm":100,"depth_cm":10,"promised":"2027-03-05","note":""}]}},"slot":{"crew":1,`
    + `"day":"2027-03-01"},"waits_for_lane":false}],"kept_apart":[],"next_stop":2,`
    + `"next_report":2,"next_crew":2}`
  var sheet = sheet_of([report(1, at: "A2", due: 5)])
  sheet.move_stop(1, ana_on(1))
  expect json.try_decode<Sheet>(saved) == sheet
  expect json.decode<Sheet>(saved).crews[0].calendar.weekdays == [1, 2, 3, 4, 5, 6, 7]
  expect json.decode<Sheet>(saved).stops.map(stop => (stop.held_minutes, stop.not_before))
    == [(0, 0)]
}

test "whatever the edits, the sheet that's saved reads back" (drawn: DrawnSheet) {
  sheet = drawn.sheet()
  expect json.try_decode<Sheet>(json.encode(sheet)) == sheet
}

test "a sheet isn't read if two reports share a number, or two crews an id" {
  var sheet = sheet_of([report(1), report(2), report(3)])
  sheet.merge_into(1, 2)
  sheet.add_crew(ana)
  text = json.encode(sheet)
  expect json.try_decode<Sheet>(text) == sheet
  (sound, damaged) = each(
    (`"number":2`, `"number":1`),
    (`"number":3`, `"number":2`),
    (`"next_report":4`, `"next_report":3`),
    (`"id":2,"name"`, `"id":1,"name"`),
    (`"next_crew":3`, `"next_crew":2`),
  )
  expect json.try_decode<Sheet>(text.replace(sound, damaged)) is none
}

test "a job can't be merged with itself, a refill or one that has gone" {
  var sheet = sheet_of([report(1)])
  sheet.add_refill(:fresh, ana_on(1))
  before = sheet
  merge(edit sheet, 1, each(1, 2, 3), noon(1))
  expect sheet == before
}

test "a report that's split off or deleted takes its size and its date with it" {
  var sheet = sheet_of([report(1, depth_cm: 5), report(2, due: 3)])
  sheet.move_stop(1, ana_on(1))
  merge(edit sheet, 2, 1, noon(1))
  is_split = each(true, false)
  if is_split { sheet.split_off(1, 2) } else { sheet.remove_report(1, 2) }
  expect sheet.job(1) == Job(report(1, depth_cm: 5)) and run_ids(sheet, 1) == [1]
  expect sheet.waiting().size == (if is_split { 1 } else { 0 })
}

test "a corrected report stays merged if any of the others is within two blocks of its new corner" {
  (at, is_split) = each(("A8", false), ("B7", false), ("A9", true), ("C3", true), ("C2", false))
  var sheet = sheet_of([report(1, at: "A2"), report(2, at: "A4"), report(3, at: "A6")])
  for goes in 2..=3 { sheet.merge_into(1, goes) }
  expect sheet.correct_report(1, report(2, at: at)) == is_split
  expect sheet.job(1)?.reports.map(one => one.number) == (if is_split { [1, 3] } else { [1, 2, 3] })
}

test "a correction splits off no report that it doesn't move, nor one that's alone" {
  // An older sheet can have a job like this one.
  var sheet = sheet_of([report(1, at: "A2"), report(2, at: "K12"), report(3)])
  sheet.merge_into(1, 2)
  sheet.move_stop(3, ana_on(1))
  expect not sheet.correct_report(1, report(2, at: "K12", depth_cm: 5, along: :avenue))
  expect not sheet.correct_report(3, report(3, at: "K12"))
  expect sheet.stops.size == 2 and run_ids(sheet, 1) == [3]
}

test "a repair that's been made can't be merged, or leave its run" {
  var sheet = sheet_of([report(1), report(2)])
  sheet.move_stop(1, ana_on(1))
  sheet.set_repaired(1, march(1))
  before = sheet
  merge(edit sheet, 2, 1, noon(1))
  sheet.move_stop(1, none)
  sheet.move_stop(1, ana_on(2))
  expect sheet == before
}

test "neither a repair nor a refill joins a run on a day off" {
  var sheet = weekday_sheet([report(1), report(2)])
  sheet.move_stop(2, ana_on(5))
  sheet.add_refill(:fresh, ana_on(5))
  before = sheet
  for id in 1..=3 { sheet.move_stop(id, ana_on(6)) }
  sheet.add_refill(:top_up, ana_on(6))
  expect sheet == before and run_ids(sheet, 5) == [2, 3]
}

test "a repair that's put off can join last night's run, until that shift ends" {
  (minute, day) = each((299, 4), (300, 5))
  var sheet = sheet_of([report(1)])
  sheet.save_crew(Crew { ..ana, shift: Hours { from: 1380, to: 300 } })
  sheet.move_stop(1, ana_on(1))
  sheet.put_off(1, Now { day: march(5), minute })
  expect sheet.stop(1)?.slot == ana_on(day)
}

test "a crew's days read back, unless it has no weekday" {
  var crew = weekday_ana(), sheet = sheet_of([])
  crew.calendar.switch_day(march(6), true)
  sheet.save_crew(crew)
  text = json.encode(sheet)
  expect json.try_decode<Sheet>(text) == sheet
  expect json.try_decode<Sheet>(text.replace("[1,2,3,4,5]", "[]")) is none
}
