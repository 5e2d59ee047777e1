import ./fixtures { ana, ana_on, march, report, sheet_of }
import ./grid { Place }
import ./hours { Hours }
import ./jobs { Depth, Report }
import ./lanes { KeepOpen }
import ./promises { review }
import ./trucks { Crew }

test "filling a day adds the refill that it needs, and leaves a hole that's too large" {
  var sheet = sheet_of([report(1), report(2), report(3), report(4, depth_cm: 30)])
  expect fill_day(edit sheet, march(1)) == 3
  expect sheet.run(ana, march(1)).stops().count(stop => not stop.is_repair()) == 1
  expect sheet.waiting().map(stop => stop.id) == [4]
}

test "when there's room for only one, the earlier promise gets it, even if the crew has to wait" {
  var sheet = sheet_of([report(1, due: 9), report(2, due: 2)])
  sheet.city.keep_open.push(KeepOpen { road: :street(1), hours: Hours { from: 550, to: 500 } })
  expect fill_day(edit sheet, march(1)) == 1
  expect sheet.run(ana, march(1)).visits.map(visit => (visit.stop.id, visit.starts)) == [(2, 500)]
}

test "nothing is slotted ahead of work that's been done" {
  var sheet = sheet_of([report(1, at: "A2"), report(2, at: "A9"), report(3, at: "A5")])
  for id in 1..=2 { sheet.move_stop(id, ana_on(1)) }
  sheet.set_repaired(2, march(1))
  expect slot_in(edit sheet, 3, march(1))
  expect sheet.run(ana, march(1)).stops().map(stop => stop.id) == [1, 2, 4, 3]
}

test "a repair isn't slotted in where it would push another past midnight and its date" {
  // The first repair ends at 23:59. The second can only go ahead of it, before its road is needed.
  (due, fits) = each((1, false), (2, true))
  var sheet = sheet_of([report(1, due: due), report(2, along: :avenue)])
  sheet.save_crew(Crew { ..ana, shift: Hours { from: 1397, to: 300 } })
  sheet.city.keep_open.push(KeepOpen { road: :avenue(1), hours: Hours { from: 0, to: 600 } })
  sheet.move_stop(1, ana_on(1))
  expect slot_in(edit sheet, 2, march(1)) == fits
}

test "every repair that's slotted in keeps its promise" (
  holes: List<(Place, Depth)>,
  rules: List<KeepOpen>,
  crew: Crew,
) {
  set_time_limit(120s)
  var sheet = sheet_of(holes.map(((place, depth_cm)) => Report { ..report(0), place, depth_cm }))
  sheet.city.keep_open = rules
  sheet.add_crew(crew)
  count = fill_day(edit sheet, march(1))
  expect review(sheet, march(1)).count(promise => promise.verdict == :kept) == count
  expect sheet.waiting().size == holes.size - count
}
