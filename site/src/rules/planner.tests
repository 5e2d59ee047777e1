import ./drawn { DrawnNight, DrawnSheet }
import ./fixtures {
  ana, ana_on, early, kept_ids, march, noon, report, run_ids, sheet_of, waiting_ids, weekday_sheet,
}
import ./grid { Place }
import ./hours { Hours, MinuteOfDay }
import ./jobs { Depth, Report }
import ./lanes { KeepOpen }
import ./promises { review }
import ./trucks { Crew }

test "filling a day adds the refill that it needs, and leaves a hole that's too large" {
  var sheet = sheet_of([report(1), report(2), report(3), report(4, depth_cm: 30)])
  expect fill_day(edit sheet, march(1), early(1)) == 3
  expect sheet.run(ana, march(1)).stops().count(stop => not stop.is_repair()) == 1
  expect waiting_ids(sheet) == [4]
}

test "when there's room for only one, the earlier promise gets it, even if the crew has to wait" {
  var sheet = sheet_of([report(1, due: 9), report(2, due: 2)])
  sheet.city.keep_open.push(KeepOpen { road: :street(1), hours: Hours { from: 550, to: 500 } })
  expect fill_day(edit sheet, march(1), early(1)) == 1
  expect sheet.run(ana, march(1)).visits.map(visit => (visit.stop.id, visit.starts)) == [(2, 500)]
}

test "nothing is slotted ahead of work that's been done" {
  var sheet = sheet_of([report(1, at: "A2"), report(2, at: "A9"), report(3, at: "A5")])
  for id in 1..=2 { sheet.move_stop(id, ana_on(1)) }
  sheet.set_repaired(2, march(1))
  expect slot_in(edit sheet, 3, march(1), early(1))
  expect run_ids(sheet, 1) == [1, 2, 4, 3]
}

test "a ticked-off repair that was flagged still takes its time and its mix" {
  // The first repair takes 90 minutes, and more than the truck holds.
  var sheet = sheet_of([report(1, depth_cm: 26), report(2)])
  sheet.move_stop(1, ana_on(1))
  sheet.set_repaired(1, march(1))
  expect fill_day(edit sheet, march(1), early(1)) == 1
  visits = sheet.run(ana, march(1)).visits
  expect visits.map(visit => (visit.stop.id, visit.starts)) == [(1, 420), (3, 510), (2, 520)]
  expect visits.map(visit => visit.is_flagged()) == [true, false, false]
}

test "a repair isn't slotted in where it would push another past midnight and its date" {
  // The first repair ends at 23:59. The second can only go ahead of it, before its road is needed.
  (due, fits) = each((1, false), (2, true))
  var sheet = sheet_of([report(1, due: due), report(2, along: :avenue)])
  sheet.save_crew(Crew { ..ana, shift: Hours { from: 1397, to: 300 } })
  sheet.city.keep_open.push(KeepOpen { road: :avenue(1), hours: Hours { from: 0, to: 600 } })
  sheet.move_stop(1, ana_on(1))
  expect slot_in(edit sheet, 2, march(1), early(1)) == fits
}

test "a repair is slotted in if its refill means that it has to wait for the lane" {
  // It would end at 09:06, but after a refill it runs into its road's hours.
  var sheet = sheet_of([report(1), report(2), report(3, along: :avenue)])
  sheet.city.keep_open.push(KeepOpen { road: :avenue(1), hours: Hours { from: 550, to: 560 } })
  for id in 1..=2 { sheet.move_stop(id, ana_on(1)) }
  sheet.set_repaired(2, march(1))
  expect slot_in(edit sheet, 3, march(1), early(1))
  expect sheet.run(ana, march(1)).visits.map(visit => visit.starts) == [420, 462, 504, 560]
}

test "a repair is slotted in if its refill has to come after one that's due by midnight" {
  var sheet = sheet_of([report(1, due: 1), report(2, due: 1), report(3)])
  sheet.save_crew(Crew { ..ana, shift: Hours { from: 1356, to: 300 } })
  for id in 1..=2 { sheet.move_stop(id, ana_on(1)) }
  expect slot_in(edit sheet, 3, march(1), early(1))
  expect run_ids(sheet, 1) == [1, 2, 4, 3]
}

test "a repair goes to a crew that can make its date, before one that's passing after midnight" {
  (due, crew) = each((1, 1), (2, 2))
  var sheet = sheet_of([report(1, at: "L16"), report(2, at: "L16", due: due)])
  sheet.add_crew(Crew { ..ana, shift: Hours { from: 1380, to: 300 } })
  sheet.move_stop(1, Slot { crew: 2, day: march(1) })
  expect fill_day(edit sheet, march(1), early(1)) == 1
  expect sheet.stop(2)?.slot?.crew == crew and kept_ids(sheet, noon(1)) == [2, 1]
}

test "a crew that's off gets nothing, and one that's working does" {
  var sheet = weekday_sheet([report(1, at: "A2")])
  expect fill_day(edit sheet, march(6), noon(1)) == 0
  sheet.add_crew(ana)
  expect fill_day(edit sheet, march(6), noon(1)) == 1
  expect sheet.stop(1)?.slot == Slot { crew: 2, day: march(6) }
}

test "a hold-up takes up room in the shift, and stays when a repair is slotted in" {
  // Without it, the two repairs would leave 16 minutes to spare.
  (minutes, fits) = each((16, true), (17, false))
  var sheet = sheet_of([report(1), report(2)])
  sheet.save_crew(Crew { ..ana, shift: Hours { from: 420, to: 520 } })
  sheet.move_stop(1, ana_on(1))
  sheet.set_hold_up(1, minutes)
  expect slot_in(edit sheet, 2, march(1), Now { day: march(1), minute: 420 }) == fits
  expect sheet.stop(1)?.held_minutes == minutes
}

test "a repair goes ahead of a stop only until the minute when the crew sets out for that" {
  // She sets out for A9 at 07:44. A5 is on her way there, and on her way back.
  (minute, order) = each((464, [1, 3, 2]), (465, [1, 2, 3]))
  var sheet = sheet_of([report(1, at: "A2"), report(2, at: "A9"), report(3, at: "A5", depth_cm: 1)])
  sheet.save_crew(Crew { ..ana, capacity_kg: 600 })
  for id in 1..=2 { sheet.move_stop(id, ana_on(1)) }
  expect slot_in(edit sheet, 3, march(1), time_at(minute))
  expect run_ids(sheet, 1) == order
}

test "a refill doesn't go ahead of a stop that the crew has set out for, though that's shorter" {
  // She sets out for A9 at 07:44, from beside the plant.
  (minute, order) = each((464, [1, 4, 3, 2]), (465, [1, 2, 4, 3]))
  var sheet = sheet_of([report(1, at: "A2"), report(2, at: "A9"), report(3, at: "A9")])
  sheet.save_crew(Crew { ..ana, hot_minutes: 480 })
  for id in 1..=2 { sheet.move_stop(id, ana_on(1)) }
  expect slot_in(edit sheet, 3, march(1), time_at(minute))
  expect run_ids(sheet, 1) == order
}

test "the time that a crew has been idle doesn't count against it" {
  // Ana has been at L15 since 08:32. The other crew leaves the plant at noon.
  var sheet = sheet_of([report(1, at: "L15"), report(2, at: "L16")])
  sheet.save_crew(Crew { ..ana, hot_minutes: 480 })
  sheet.add_crew(Crew { ..ana, shift: Hours { from: 720, to: 1200 } })
  sheet.move_stop(1, ana_on(1))
  expect slot_in(edit sheet, 2, march(1), noon(1))
  expect sheet.stop(2)?.slot == ana_on(1)
}

test "only a shift that's under way gives a not-before time, which may be after midnight" {
  (minute, not_before, starts) = each((1379, 0, 1382), (1380, 1380, 1382), (1470, 1470, 1472))
  var sheet = sheet_of([report(1, at: "A2")])
  sheet.save_crew(Crew { ..ana, shift: Hours { from: 1380, to: 300 } })
  expect fill_day(edit sheet, march(1), time_at(minute)) == 1
  visit = sheet.runs_on(march(1))[0].visits[0]
  expect visit.stop.not_before == not_before and visit.starts == starts
}

test "every repair that's slotted in keeps its promise" (
  holes: List<(Place, Depth)>,
  rules: List<KeepOpen>,
  crew: Crew,
  minute: MinuteOfDay,
) {
  set_time_limit(120s)
  var sheet = sheet_of(holes.map(((place, depth_cm)) => Report { ..report(0), place, depth_cm }))
  sheet.city.keep_open = rules
  sheet.add_crew(crew)
  now = Now { day: march(1), minute }
  count = fill_day(edit sheet, march(1), now)
  expect review(sheet, now).count(promise => promise.verdict == :kept) == count
  expect sheet.waiting().size == holes.size - count
}

// The flags on all but the repairs that have been ticked off.
fn unmade_flags(run: Run) -> Int {
  run.visits.count(visit => visit.is_flagged() and visit.stop.repaired_on is none)
}

test "filling a day that's under way adds to its runs, and harms nothing in them" (
  drawn: DrawnSheet,
) {
  set_time_limit(120s)
  before = drawn.sheet()
  var sheet = copy before
  count = fill_day(edit sheet, march(1), each(early(1), time_at(450), noon(1)))
  expect sheet.waiting().size == before.waiting().size - count
  expect sheet.runs_on(march(2)) == before.runs_on(march(2))
  kept = kept_ids(sheet, noon(1))
  expect kept_ids(before, noon(1)).all(id => kept.has(id))
  for crew in sheet.crews {
    (unfilled, filled) = (before.run(crew, march(1)), sheet.run(crew, march(1)))
    expect filled.stops().filter(stop => before.stops.has(stop)) == unfilled.stops()
    expect filled.visits[..unfilled.stops_behind()] == unfilled.visits[..unfilled.stops_behind()]
    expect filled == unfilled or (unmade_flags(filled) == 0 and filled.returns <= crew.shift.end())
  }
}

// The visits that the crew has set out for by this minute, going by when it arrives at each.
fn past_of(run: Run, minute: Int, city: City) -> List<Visit> {
  var past = List<Visit>(), from = city.plant
  for visit in run.visits {
    if visit.arrival.time - city.drive_minutes(from, visit.arrival.corner) < minute {
      past.push(visit)
    }

    from = visit.departure.corner
  }

  past
}

// Minutes from the midnight that begins March 1, until the night shifts are over.
type Later = Int where 0 <= it <= 1740

fn time_at(minute: Later) -> Now { Now { day: march(1 + minute / 1440), minute: minute % 1440 } }

test "whenever the planner is used, each crew's day up to then stays as it was" (
  drawn: DrawnSheet,
  minutes: [Later; 2],
) {
  set_time_limit(120s)
  var sheet = drawn.sheet()
  for press, minute in minutes {
    before = sheet.runs_on(march(1))
    if press == 0 and sheet.waiting().first() is some(stop) {
      _ = slot_in(edit sheet, stop.id, march(1), time_at(minute))
    } else {
      _ = fill_day(edit sheet, march(1), time_at(minute))
    }

    for i, run in sheet.runs_on(march(1)) {
      expect past_of(run, minute, sheet.city) == past_of(before[i], minute, sheet.city)
    }
  }
}

// The run after each move that a dispatcher could make: the repair anywhere, with or without a
// wait, and any refill if the mix then gives out. Neither may use time that has gone.
fn runs_by_hand(sheet: Sheet, run: Run, id: Int, minute: Later) -> List<Run> {
  slot = Slot { crew: run.crew.id, day: march(1) }
  behind = max(run.stops_behind(), past_of(run, minute, sheet.city).size)
  var runs = List<Run>()
  for index in behind..=run.visits.size {
    for waits in [false, true] {
      var tried = sheet
      tried.set_waits_for_lane(id, waits)
      tried.move_stop(id, slot, ahead_of: run.visits.get(index)?.stop.id, not_before: minute)
      longer = tried.run(run.crew, march(1))
      runs.push(longer)
      if not longer.visits.any(visit => visit.has_bad_mix() and visit.stop.is_unmade()) { continue }
      for next in longer.visits[behind..] {
        for kind in Refill.all {
          var refilled = copy tried
          refilled.add_refill(kind, slot, ahead_of: next.stop.id, not_before: minute)
          runs.push(refilled.run(run.crew, march(1)))
        }
      }
    }
  }

  runs
}

// Of the moves that do no harm, the best: whether it misses the repair's own date, and then the
// minutes that it adds.
fn best_by_hand(sheet: Sheet, id: Int, minute: Later) -> (Bool, Int)? {
  var outcomes = List<(Bool, Int)>()
  for run in sheet.runs_on(march(1)) {
    for longer in runs_by_hand(sheet, run, id, minute) {
      met = dates_met(longer)
      if unmade_flags(longer) == 0 and met.filter(other => other != id) == dates_met(run) {
        outcomes.push(
          (not met.has(id), minutes_of(longer, sheet.city) - minutes_of(run, sheet.city))
        )
      }
    }
  }

  outcomes.min()
}

// The driving, and the time at each stop.
fn minutes_of(run: Run, city: City) -> Int {
  var total = 0, from = city.plant
  for visit in run.visits {
    total += city.drive_minutes(from, visit.arrival.corner) + visit.ends() - visit.arrival.time
    from = visit.departure.corner
  }

  total + city.drive_minutes(from, city.plant)
}

fn dates_met(run: Run) -> List<Int> {
  run.visits
    .filter(visit => visit.stop.job() is some(job) and visit.end_day(march(1)) <= job.promised())
    .map(visit => visit.stop.id)
}

fn tick_off_flagged(edit sheet: Sheet) {
  for visit in sheet.runs_on(march(1)).flat_map(run => run.visits) {
    if visit.is_flagged() { sheet.set_repaired(visit.stop.id, march(1)) }
  }
}

fn total_minutes(sheet: Sheet) -> Int {
  sheet.runs_on(march(1)).sum(run => minutes_of(run, sheet.city))
}

// How long the first crew has been out.
type Elapsed = Int where 0 <= it <= 300

test "a repair that fits by hand is slotted in, in time if it can be, and as cheaply" (
  drawn: DrawnSheet,
  night: DrawnNight,
  elapsed: Elapsed,
) {
  set_time_limit(120s)
  var before = if each(false, true) { night.sheet() } else { drawn.sheet() }
  if each(false, true) { tick_off_flagged(edit before) }
  minute = each(0, Int(before.crews[0].shift.from) + elapsed)
  for stop in before.waiting() {
    by_hand = best_by_hand(before, stop.id, minute) else continue
    var sheet = copy before
    expect slot_in(edit sheet, stop.id, march(1), time_at(minute))
    is_missed = not kept_ids(sheet, noon(1)).has(stop.id)
    expect (is_missed, total_minutes(sheet) - total_minutes(before)) <= by_hand
  }
}
