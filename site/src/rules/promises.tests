import ./fixtures { ana, ana_on, friday_night_bo, march, noon, report, sheet_of, weekday_sheet }
import ./hours { Hours }
import ./jobs { Report }
import ./lanes { KeepOpen }
import ./merging { merge }
import ./stops { Slot }
import ./ticking { tick_off }
import ./trucks { Crew }

fn verdicts(sheet: Sheet, today: Int) -> List<Verdict> {
  review(sheet, noon(today)).map(promise => promise.verdict)
}

test "a repair with no run is missed from the day that it's due" {
  sheet = sheet_of([report(1, due: 6), report(2, due: 5), report(3, due: 4)])
  expect review(sheet, noon(5)).map(promise => promise.job.number()) == [3, 2, 1]
  expect verdicts(sheet, 5) == [:missed, :missed, :to_plan]
}

test "the promised day is in time, and the next isn't" {
  var sheet = sheet_of([report(1, due: 10), report(2, due: 10)])
  sheet.move_stop(1, ana_on(10))
  sheet.move_stop(2, ana_on(11))
  expect verdicts(sheet, 5) == [:kept, :missed]
}

test "a flagged repair keeps no promise, however early its run is" {
  var sheet = sheet_of([report(1), report(2), report(3)])
  for id in 1..=3 { sheet.move_stop(id, ana_on(5)) }
  expect verdicts(sheet, 5) == [:kept, :kept, :missed]
}

test "a merge can make a planned repair late" {
  var sheet = sheet_of([report(1, due: 10), report(2, due: 6)])
  sheet.move_stop(1, ana_on(8))
  merge(edit sheet, 1, 2, noon(5))
  expect verdicts(sheet, 5) == [:missed]
}

test "a past run counts only once it's ticked off" {
  var sheet = sheet_of([report(1, due: 10)])
  sheet.move_stop(1, ana_on(5))
  expect verdicts(sheet, 6) == [:to_plan] and verdicts(sheet, 10) == [:missed]
  sheet.set_repaired(1, march(5))
  expect verdicts(sheet, 11) == [:repaired]
}

test "a repair that ends after midnight is made on the next day" {
  (leaves, verdict) = each((1398, Verdict.kept), (1399, Verdict.missed))
  var sheet = sheet_of([report(1, due: 10)])
  sheet.add_crew(Crew { ..ana, shift: Hours { from: leaves, to: 300 } })
  sheet.move_stop(1, Slot { crew: 2, day: march(10) })
  expect verdicts(sheet, 5) == [verdict]
}

test "a merge of two repairs on one day keeps the run that gets there first" {
  var sheet = sheet_of([report(1, due: 1), report(2, due: 1)])
  sheet.add_crew(Crew { ..ana, shift: Hours { from: 1410, to: 300 } })
  sheet.move_stop(1, Slot { crew: 2, day: march(1) })
  sheet.move_stop(2, ana_on(1))
  expect verdicts(sheet, 1) == [:missed, :kept]
  (first, second) = each((1, 2), (2, 1))
  merge(edit sheet, first, second, noon(1))
  expect verdicts(sheet, 1) == [:kept]
}

fn only_obstacles(sheet: Sheet) -> List<Obstacle> { review(sheet, noon(1))[0].obstacles }

test "it's the largest truck that counts, and with no crews none does" {
  var sheet = sheet_of([report(1, depth_cm: 25)])
  expect only_obstacles(sheet) == [:too_large] and verdicts(sheet, 1) == [:missed]
  sheet.add_crew(Crew { ..ana, capacity_kg: 600 })
  expect verdicts(sheet, 1) == [:to_plan]
  for id in 1..=2 { sheet.remove_crew(id) }
  expect verdicts(sheet, 1) == [:to_plan]
  sheet.city.keep_open.push(KeepOpen { road: :street(1), hours: Hours { from: 0, to: 0 } })
  expect only_obstacles(sheet) == [:no_free_stretch] and verdicts(sheet, 1) == [:missed]
}

test "a free stretch may cross midnight, and has to suit each of a merged job's roads" {
  // The street is free from 23:39, and the avenue until 00:20 or 00:21.
  (until, verdict) = each((20, Verdict.missed), (21, Verdict.to_plan))
  var sheet = sheet_of([report(1), report(2, along: :avenue)])
  sheet.city.keep_open.push(KeepOpen { road: :street(1), hours: Hours { from: 600, to: 1419 } })
  sheet.city.keep_open.push(KeepOpen { road: :avenue(1), hours: Hours { from: until, to: 600 } })
  expect verdicts(sheet, 1) == [:to_plan, :to_plan]
  merge(edit sheet, 1, 2, noon(1))
  expect verdicts(sheet, 1) == [verdict]
}

test "a hole that was too large is repaired all the same, once it's ticked off" {
  var sheet = sheet_of([report(1, depth_cm: 25)])
  sheet.move_stop(1, ana_on(1))
  tick_off(edit sheet, 1, march(1))
  expect verdicts(sheet, 2) == [:repaired]
}

test "a working shift counts until it's over, even one that began yesterday" {
  (minute, verdict) = each((299, Verdict.to_plan), (300, Verdict.missed))
  var sheet = sheet_of([report(1, due: 11)])
  sheet.save_crew(friday_night_bo())
  expect review(sheet, Now { day: march(6), minute })[0].verdict == verdict
}

test "a repair from a run that's over is missed if its crew isn't back in time" {
  (due, verdict) = each((7, Verdict.missed), (8, Verdict.to_plan))
  var sheet = weekday_sheet([report(1, due: due)])
  sheet.move_stop(1, ana_on(5))
  expect verdicts(sheet, 5) == [:kept] and verdicts(sheet, 6) == [verdict]
}

test "the crews' days aren't the reason for a repair that's missed anyway" {
  var sheet = sheet_of([report(1, due: 1), report(2, depth_cm: 25, due: 2), report(3, due: 3)])
  sheet.save_crew(friday_night_bo())
  reasons: List<List<Obstacle>> = [[], [:too_large], [:no_crew_in_time]]
  expect review(sheet, noon(1)).map(promise => promise.obstacles) == reasons
}

test "a promise at the end of the calendar is still to plan" {
  promised = Date.of(9999, 12, 31) else panic("that's a date")
  expect verdicts(weekday_sheet([Report { ..report(1), promised }]), 6) == [:to_plan]
}
