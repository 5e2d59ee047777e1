import ../fixtures { ana_on, march, noon, report, run_ids, sheet_of }
import ../merging { merge }

test "a job can't be merged with itself, a refill or one that has gone" {
  var sheet = sheet_of([report(1)])
  sheet.add_refill(:fresh, ana_on(1))
  before = sheet
  merge(edit sheet, 1, each(1, 2, 3), noon(1))
  expect sheet == before
}

test "a report that's split off or deleted takes its size and its date with it" {
  var sheet = sheet_of([report(1, depth_cm: 5), report(2, due: 3)])
  sheet.move_stop(1, ana_on(1))
  merge(edit sheet, 2, 1, noon(1))
  is_split = each(true, false)
  if is_split { sheet.split_off(1, 2) } else { sheet.remove_report(1, 2) }
  expect sheet.job(1) == Job(report(1, depth_cm: 5)) and run_ids(sheet, 1) == [1]
  expect sheet.waiting().size == (if is_split { 1 } else { 0 })
}

test "a corrected report stays merged if any of the others is within two blocks of its new corner" {
  (at, is_split) = each(("A8", false), ("B7", false), ("A9", true), ("C3", true), ("C2", false))
  var sheet = sheet_of([report(1, at: "A2"), report(2, at: "A4"), report(3, at: "A6")])
  for goes in 2..=3 { sheet.merge_into(1, goes) }
  expect sheet.correct_report(1, report(2, at: at)) == is_split
  expect sheet.job(1)?.reports.map(one => one.number) == (if is_split { [1, 3] } else { [1, 2, 3] })
}

test "a correction splits off no report that it doesn't move, nor one that's alone" {
  // An older sheet can have a job like this one.
  var sheet = sheet_of([report(1, at: "A2"), report(2, at: "K12"), report(3)])
  sheet.merge_into(1, 2)
  sheet.move_stop(3, ana_on(1))
  expect not sheet.correct_report(1, report(2, at: "K12", depth_cm: 5, along: :avenue))
  expect not sheet.correct_report(3, report(3, at: "K12"))
  expect sheet.stops.size == 2 and run_ids(sheet, 1) == [3]
}

test "a repair that's been made can't be merged, or leave its run" {
  var sheet = sheet_of([report(1), report(2)])
  sheet.move_stop(1, ana_on(1))
  sheet.set_repaired(1, march(1))
  before = sheet
  merge(edit sheet, 2, 1, noon(1))
  sheet.move_stop(1, none)
  sheet.move_stop(1, ana_on(2))
  expect sheet == before
}
