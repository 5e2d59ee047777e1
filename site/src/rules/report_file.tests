import ./fixtures { report, sheet_of }

test "a report reads back, and isn't added a second time" (any_report: Report) {
  note = each("", "=1+1", "Deep, \"very\"")
  sheet = sheet_of([Report { ..any_report, note }])
  var other = sheet_of([])
  expect add_to(edit other, write(sheet)) == Imported { added: 1, skipped: 0 }
  expect add_to(edit other, write(sheet)) == Imported { added: 0, skipped: 1 }
  expect other == sheet
}

test "every report of a merged job is exported, and none of them is imported again" {
  unmerged = sheet_of([report(1), report(2, due: 3)])
  var merged = copy unmerged
  merged.merge(1, 2)
  expect write(merged) == write(unmerged)
  expect add_to(edit merged, write(unmerged)) == Imported { added: 0, skipped: 2 }
}
