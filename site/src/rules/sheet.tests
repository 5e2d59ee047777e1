import json
import ./drawn { DrawnSheet }
import ./fixtures { ana, ana_on, march, report, sheet_of, weekday_ana }

test "a sheet reads back, unless two of its stops share an id" {
  sheet = sheet_of([report(1), report(2)])
  text = json.encode(sheet)
  expect json.try_decode<Sheet>(text) == sheet
  expect json.try_decode<Sheet>(text.replace(`"id":2`, `"id":1`)) is none
}

test "a sheet that was saved before imports were remembered still opens" {
  saved = `{"city":{"plant":{"street":1,"avenue":1},"block_minutes":2,"fresh_minutes":20,`
    + `"top_up_minutes":10,"keep_open":[]},"crews":[{"id":1,"name":"Ana","capacity_kg":500,`
    + `"hot_minutes":180,"shift":{"from":420,"to":900}}],"stops":[{"id":1,"work":{"repair":`
    + `{"reports":[{"number":1,"place":{"corner":{"street":1,"avenue":2},"along":"street"},`
    + `"width_cm":100,"depth_cm":10,"promised":"2027-03-05","note":""}]}},"slot":{"crew":1,`
    + `"day":"2027-03-01"},"waits_for_lane":false}],"kept_apart":[],"next_stop":2,`
    + `"next_report":2,"next_crew":2}`
  var sheet = sheet_of([report(1, at: "A2", due: 5)])
  sheet.move_stop(1, ana_on(1))
  expect json.try_decode<Sheet>(saved) == sheet
  expect json.decode<Sheet>(saved).crews[0].calendar.weekdays == [1, 2, 3, 4, 5, 6, 7]
  expect json.decode<Sheet>(saved).stops.map(stop => (stop.held_minutes, stop.not_before))
    == [(0, 0)]
}

test "whatever the edits, the sheet that's saved reads back" (drawn: DrawnSheet) {
  sheet = drawn.sheet()
  expect json.try_decode<Sheet>(json.encode(sheet)) == sheet
}

test "a sheet isn't read if two reports share a number, or two crews an id" {
  var sheet = sheet_of([report(1), report(2), report(3)])
  sheet.merge_into(1, 2)
  sheet.add_crew(ana)
  text = json.encode(sheet)
  expect json.try_decode<Sheet>(text) == sheet
  (sound, damaged) = each(
    (`"number":2`, `"number":1`),
    (`"number":3`, `"number":2`),
    (`"next_report":4`, `"next_report":3`),
    (`"id":2,"name"`, `"id":1,"name"`),
    (`"next_crew":3`, `"next_crew":2`),
  )
  expect json.try_decode<Sheet>(text.replace(sound, damaged)) is none
}

test "a crew's days read back, unless it has no weekday" {
  var crew = weekday_ana(), sheet = sheet_of([])
  crew.calendar.switch_day(march(6), true)
  sheet.save_crew(crew)
  text = json.encode(sheet)
  expect json.try_decode<Sheet>(text) == sheet
  expect json.try_decode<Sheet>(text.replace("[1,2,3,4,5]", "[]")) is none
}
