import json
import ./fixtures { ana, ana_on, march, report, sheet_of }

fn run_ids(sheet: Sheet, day: Int) -> List<Int> {
  sheet.run(ana, march(day)).stops().map(stop => stop.id)
}

fn waiting_ids(sheet: Sheet) -> List<Int> { sheet.waiting().map(stop => stop.id) }

test "the earliest promise waits first" {
  sheet = sheet_of([report(1, due: 9), report(2, due: 3), report(3, due: 9)])
  expect waiting_ids(sheet) == [2, 1, 3]
}

test "a repair that's put in one run leaves the other" {
  var sheet = sheet_of([report(1), report(2), report(3)])
  sheet.move_stop(2, ana_on(1))
  sheet.move_stop(1, ana_on(1))
  sheet.move_stop(3, ana_on(1), before: 1)
  expect run_ids(sheet, 1) == [2, 3, 1] and waiting_ids(sheet) == []
  sheet.move_stop(3, ana_on(2))
  sheet.move_stop(2, none)
  expect run_ids(sheet, 1) == [1] and run_ids(sheet, 2) == [3] and waiting_ids(sheet) == [2]
}

test "a refill that leaves its run is gone" {
  var sheet = sheet_of([report(1)])
  sheet.add_refill(:fresh, ana_on(1))
  expect run_ids(sheet, 1) == [2]
  sheet.move_stop(2, none)
  expect sheet.stops.size == 1
}

test "a sheet reads back, unless two of its stops share an id" {
  sheet = sheet_of([report(1), report(2)])
  text = json.encode(sheet)
  expect json.try_decode<Sheet>(text) == sheet
  expect json.try_decode<Sheet>(text.replace(`"id":2`, `"id":1`)) is none
}
