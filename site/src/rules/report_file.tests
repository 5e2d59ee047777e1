import ./fixtures { report, sheet_of }

test "a report reads back, and isn't added a second time" (any_report: Report) {
  note = each("", "=1+1", "Deep, \"very\"")
  sheet = sheet_of([Report { ..any_report, note }])
  var other = sheet_of([])
  expect add_to(edit other, write(sheet)) == Imported { added: 1, skipped: 0 }
  expect add_to(edit other, write(sheet)) == Imported { added: 0, skipped: 1 }
  expect other == sheet
}

test "every report of a merged job is exported, and none of them is imported again" {
  unmerged = sheet_of([report(1), report(2, due: 3)])
  var merged = copy unmerged
  merged.merge_into(1, 2)
  expect write(merged) == write(unmerged)
  expect add_to(edit merged, write(unmerged)) == Imported { added: 0, skipped: 2 }
}

test "a quoted note may follow a space, as the cells do in the page's example" {
  var sheet = sheet_of([])
  header = "position, along, width_cm, depth_cm, promised, note"
  _ = add_to(edit sheet, "{header}\nF7, street, 60, 8, 2027-03-05, \"By the curb, 6\"\" deep\"\n")
  expect sheet.job(1)?.reports.first()?.note == "By the curb, 6\" deep"
}
