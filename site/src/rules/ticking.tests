import ./fixtures { ana, ana_on, march, report, sheet_of }
import ./hours { Hours }
import ./trucks { Crew }

test "a night repair is recorded on the date that it ends, or today if it's ticked off sooner" {
  (today, repaired_on) = each((9, none), (10, some(10)), (11, some(11)), (20, some(11)))
  var sheet = sheet_of([report(1, due: 10)])
  sheet.save_crew(Crew { ..ana, shift: Hours { from: 1399, to: 300 } })
  sheet.move_stop(1, ana_on(10))
  tick_off(edit sheet, 1, march(today))
  expect sheet.stop(1)?.repaired_on == repaired_on.map(day => march(day))
}

test "forgetting finished repairs doesn't change the date on which another is recorded" {
  // The second repair ends at 00:44, and would end at 23:42 with nothing ahead of it.
  var sheet = sheet_of([report(1), report(2, due: 1)])
  sheet.save_crew(Crew { ..ana, shift: Hours { from: 1380, to: 300 } })
  for id in 1..=2 { sheet.move_stop(id, ana_on(1)) }
  sheet.add_refill(:fresh, ana_on(1), ahead_of: 2)
  tick_off(edit sheet, 1, march(1))
  _ = sheet.forget_before(march(2))
  tick_off(edit sheet, 2, march(2))
  expect sheet.stop(2)?.repaired_on == march(2)
}
