import ./drawn { DrawnSheet, Few }
import ./fixtures { ana, ana_on, march, noon, report, sheet_of }
import ./hours { MinuteOfDay, minutes_per_day }
import ./promises { review }

test "merging two planned repairs keeps the sooner, whichever is named first" {
  var sheet = sheet_of([report(1, due: 3), report(2, depth_cm: 5)])
  sheet.move_stop(1, ana_on(5))
  sheet.move_stop(2, ana_on(2))
  (first, second) = each((1, 2), (2, 1))
  merge(edit sheet, first, second, noon(1))
  expect sheet.stops.map(stop => (stop.id, stop.slot)) == [(2, some(ana_on(2)))]
  expect sheet.job(2)?.promised() == march(3)
  expect sheet.run(ana, march(2)).visits[0].departure.load.kg == 260
}

test "a place is judged with the merged job's size, and not its own report's" {
  // The small report fits after the first repair, but the hole turns out to need 480 kg.
  var sheet = sheet_of([report(1), report(2, depth_cm: 5), report(3, depth_cm: 20)])
  for id in 1..=2 { sheet.move_stop(id, ana_on(1)) }
  sheet.move_stop(3, ana_on(2))
  (first, second) = each((2, 3), (3, 2))
  merge(edit sheet, first, second, noon(1))
  expect sheet.stop(2) is none and sheet.stop(3)?.slot == ana_on(2)
}

test "a job that's in just one run stays there, even if that's over" {
  var sheet = sheet_of([report(1), report(2)])
  sheet.move_stop(1, ana_on(1))
  (first, second) = each((1, 2), (2, 1))
  merge(edit sheet, first, second, noon(2))
  expect sheet.stops.map(stop => (stop.id, stop.slot)) == [(1, some(ana_on(1)))]
}

test "a merged job has the hold-up of the place that it keeps, and a long one can cost it that place" {
  // Held up by 240, today's repair would have cold mix.
  (minutes, kept) = each((30, (1, 30)), (240, (2, 10)))
  var sheet = sheet_of([report(1), report(2)])
  for day in 1..=2 { sheet.move_stop(day, ana_on(day)) }
  sheet.set_hold_up(1, minutes)
  sheet.set_hold_up(2, 10)
  (first, second) = each((1, 2), (2, 1))
  merge(edit sheet, first, second, noon(1))
  expect sheet.stops.map(stop => (stop.id, Int(stop.held_minutes))) == [kept]
}

data Planned { has_ended: Bool, day: Int, starts: Int }

// The place of each unmade repair that has one, by its stop's id.
fn timetable(sheet: Sheet, now: Now) -> Map<Int, Planned> {
  var places = Map<Int, Planned>()
  for day in 1..=2 {
    for run in sheet.runs_on(march(day)) {
      has_ended = (now.day.day - day) * minutes_per_day + now.minute >= run.crew.shift.end()
      for visit in run.visits.filter(visit => visit.stop.is_unmade()) {
        places[visit.stop.id] = Planned { has_ended, day, starts: visit.starts }
      }
    }
  }

  places
}

// The better place has the lesser rank.
fn rank(before: Sheet, place: Planned, stays: Int, goes: Int, now: Now) -> (Bool, Bool, Int, Int) {
  var sheet = copy before
  sheet.merge_into(stays, goes)
  is_kept = review(sheet, now).any(promise => promise.stop.id == stays and promise.verdict == :kept)
  (place.has_ended, not is_kept, place.day, place.starts)
}

test "a merged job takes a run that isn't over, then one that's in time, and then the sooner" (
  drawn: DrawnSheet,
  today: Few,
  minute: MinuteOfDay,
) {
  set_time_limit(120s)
  before = drawn.sheet()
  now = Now { day: march(today), minute }
  places = timetable(before, now)
  for first, one in places {
    for second, other in places {
      ranks = [rank(before, one, first, second, now), rank(before, other, second, first, now)]
      var sheet = copy before
      merge(edit sheet, first, second, now)
      expect ranks[if sheet.stop(first) is none { 1 } else { 0 }] == ranks.min()
    }
  }
}
