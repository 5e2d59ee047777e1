import ./fixtures { ana_on, march, report, sheet_of }

fn pair_ids(sheet: Sheet) -> List<(Int, Int)> {
  likely_pairs(sheet).map(pair => (pair.first.id, pair.second.id))
}

test "reports look alike at one corner, or a block apart in one road" {
  expect pair_ids(sheet_of([report(1), report(2, along: :avenue)])) == [(1, 2)]
  expect pair_ids(sheet_of([report(1), report(2, at: "A2")])) == [(1, 2)]
  expect pair_ids(sheet_of([report(1), report(2, at: each("B1", "A3"))])) == []
}

test "a pair that's kept apart isn't offered again, even after one of them is merged" {
  var sheet = sheet_of([report(1), report(2), report(3)])
  keep_apart(edit sheet, likely_pairs(sheet)[0])
  expect pair_ids(sheet) == [(1, 3), (2, 3)]
  sheet.merge_into(3, 1)
  expect pair_ids(sheet) == []
}

test "nearby jobs come nearest first" {
  sheet = sheet_of([report(1), report(2, at: "B2"), report(3, at: "A4"), report(4, at: "B1")])
  expect nearby(sheet, 1).map(other => other.id) == [4, 2]
}

test "a hole that's been repaired isn't offered as a duplicate" {
  var sheet = sheet_of([report(1), report(2)])
  sheet.move_stop(1, ana_on(1))
  sheet.set_repaired(1, march(1))
  expect pair_ids(sheet) == [] and nearby(sheet, 2) == []
}

test "a pair that was kept apart is forgotten when the sheet is cleared and its numbers come again" {
  var sheet = sheet_of([report(1), report(2)])
  keep_apart(edit sheet, likely_pairs(sheet)[0])
  sheet.clear_reports()
  for number in 1..=2 { sheet.add_report(report(number)) }
  expect likely_pairs(sheet).map(pair => (pair.first.job.number(), pair.second.job.number()))
    == [(1, 2)]
}
