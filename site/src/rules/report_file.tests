import ./fixtures { sheet_of }

test "a report reads back, and isn't added a second time" (any_report: Report) {
  note = each("", "=1+1", "Deep, \"very\"")
  sheet = sheet_of([Report { ..any_report, note }])
  var other = sheet_of([])
  expect add_to(edit other, write(sheet)) == Imported { added: 1, skipped: 0 }
  expect add_to(edit other, write(sheet)) == Imported { added: 0, skipped: 1 }
  expect other == sheet
}
