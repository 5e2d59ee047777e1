import ../fixtures { report, sheet_of, waiting_ids }

test "the earliest promise waits first" {
  sheet = sheet_of([report(1, due: 9), report(2, due: 3), report(3, due: 9)])
  expect waiting_ids(sheet) == [2, 1, 3]
}
