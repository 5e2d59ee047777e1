import ./calendar { Calendar, Weekday }
import ./drawn { DrawnWeek, Few, Pick }
import ./fixtures { ana, ana_on, march, noon, report, run_ids, waiting_ids, weekday_sheet }
import ./hours { Hours, MinuteOfDay, days_after, minutes_per_day }
import ./merging { merge }
import ./planner { fill_day }
import ./promises { tick_off }
import ./stops { HeldMinutes }
import ./week { clear_week, plan_week }

// On March 1, Ana has the repairs 1, 2 and 3, with the refills 4, 5 and 6 ahead of each in turn.
fn monday() -> Sheet {
  var sheet = weekday_sheet([report(1), report(2), report(3)])
  for id in 1..=3 {
    sheet.add_refill(:top_up, ana_on(1))
    sheet.move_stop(id, ana_on(1))
  }

  sheet
}

test "a day off keeps just the ticked-off repairs, and the refills ahead of them" {
  var sheet = monday()
  sheet.set_repaired(2, march(1))
  expect switch_day(edit sheet, ana_on(1), false, noon(1)) == 2
  expect run_ids(sheet, 1) == [4, 5, 2] and waiting_ids(sheet) == [1, 3]
  expect untick(edit sheet, 2, noon(1)) == 1
  expect run_ids(sheet, 1) == [] and waiting_ids(sheet) == [1, 2, 3] and sheet.stops.size == 3
}

test "finished work in another run doesn't keep a refill" {
  var sheet = monday()
  sheet.add_crew(ana)
  sheet.move_stop(3, Slot { crew: 2, day: march(1) })
  sheet.set_repaired(3, march(1))
  expect switch_day(edit sheet, ana_on(1), false, noon(1)) == 2
  expect run_ids(sheet, 1) == []
}

test "a run is left alone from the minute that it's over, even if a repair is then unticked" {
  (minute, count) = each((899, 2), (900, 0))
  now = Now { day: march(1), minute }
  var sheet = monday()
  sheet.set_repaired(1, march(1))
  expect switch_day(edit sheet, ana_on(1), false, now) == count
  expect untick(edit sheet, 1, now) == min(count, 1)
  expect run_ids(sheet, 1).size == (if count == 0 { 6 } else { 0 })
}

test "a longer shift that reopens a run on a day off empties it" {
  evening = Now { day: march(1), minute: 960 }
  var sheet = monday()
  expect switch_day(edit sheet, ana_on(1), false, evening) == 0
  longer = Crew { ..sheet.crews[0], shift: Hours { from: 420, to: 1020 } }
  expect save_crew(edit sheet, longer, evening) == 3
  expect run_ids(sheet, 1) == []
}

test "a night shift is called off by the day on which it starts" {
  (weekday, count) = each((1, 0), (2, 3))
  var sheet = monday()
  crew = Crew {
    ..ana,
    shift: Hours { from: 1380, to: 300 },
    calendar: Calendar { weekdays: [weekday] },
  }

  expect save_crew(edit sheet, crew, Now { day: march(2), minute: 60 }) == count
}

test "a date that was switched to working keeps its run when its weekday goes" {
  var sheet = monday()
  _ = switch_day(edit sheet, ana_on(1), true, noon(1))
  var crew = copy sheet.crews[0]
  crew.calendar.weekdays = [2]
  expect save_crew(edit sheet, crew, noon(1)) == 0
  expect run_ids(sheet, 1).size == 6 and sheet.is_off(ana_on(8))
}

test "a date that has gone can't be switched" {
  var sheet = monday()
  expect switch_day(edit sheet, ana_on(1), false, noon(2)) == 0
  expect sheet == monday()
}

// A day is counted from March 1, which is 1.
type Step =
  | switch_day(crew: Few, day: Few, is_working: Bool)
  | change_crew(crew: Few, Weekday, ends: MinuteOfDay)
  | move_to(Pick, crew: Few, day: Few)
  | merge(Pick, Pick)
  | hold_up(Pick, HeldMinutes)
  | tick_off(Pick)
  | untick(Pick)
  | fill_day(Few)
  | plan_week
  | clear_week
  | wait(MinuteOfDay)

type Steps = List<Step> where it.size <= 20

fn take_step(edit sheet: Sheet, edit now: Now, step: Step) {
  ids = List.filled_by(12, pick => sheet.stops[pick % sheet.stops.size].id)
  match step {
    :switch_day(crew, day, is_working) =>
      _ = switch_day(edit sheet, Slot { crew, day: march(day) }, is_working, now)
    :change_crew(id, weekday, ends) => {
      var crew = copy sheet.crews[id - 1]
      crew.shift.to = ends
      crew.calendar.weekdays = [weekday]
      _ = save_crew(edit sheet, crew, now)
    }
    :move_to(pick, crew, day) => sheet.move_stop(ids[pick], Slot { crew, day: march(day) })
    :merge(first, second) => merge(edit sheet, ids[first], ids[second], now)
    :hold_up(pick, minutes) => sheet.set_hold_up(ids[pick], minutes)
    :tick_off(pick) => tick_off(edit sheet, ids[pick], now.day)
    :untick(pick) => _ = untick(edit sheet, ids[pick], now)
    :fill_day(day) => _ = fill_day(edit sheet, march(day), now)
    :plan_week => _ = plan_week(edit sheet, now)
    :clear_week => _ = clear_week(edit sheet, now)
    :wait(minutes) => {
      later = Int(now.minute) + minutes
      now = Now {
        day: days_after(now.day, later / minutes_per_day),
        minute: later % minutes_per_day,
      }
    }
  }
}

fn report_numbers(sheet: Sheet) -> List<Int> {
  jobs = sheet.stops.filter_map(stop => stop.job())
  jobs.flat_map(job => job.reports.map(each_report => each_report.number)).sorted()
}

test "whatever is done and whenever, no work is stranded on a day off, lost or undone" (
  drawn: DrawnWeek,
  steps: Steps,
) {
  set_time_limit(120s)
  var sheet = drawn.week(), now = drawn.now()
  for step in steps {
    before = copy sheet
    take_step(edit sheet, edit now, step)
    expect report_numbers(sheet) == report_numbers(before)
    if step is not :untick(_) and step is not :tick_off(_) {
      expect before.stops.all(stop => not stop.is_repaired() or sheet.stops.has(stop))
    }

    for stop in sheet.stops {
      if stop.is_open() and stop.slot is some(slot) {
        expect sheet.crews[slot.crew - 1].calendar.works_on(slot.day) or sheet.is_over(slot, now)
      }
    }
  }
}

test "whatever is done and whenever, a hold-up lasts just while its repair stays in its run" (
  drawn: DrawnWeek,
  steps: Steps,
) {
  set_time_limit(120s)
  var sheet = drawn.week(), now = drawn.now()
  for stop in copy sheet.stops { sheet.set_hold_up(stop.id, stop.id % 20 + 1) }
  for step in steps {
    before = copy sheet
    take_step(edit sheet, edit now, step)
    if step is :hold_up(_, _) { continue }
    for stop in sheet.stops {
      was = before.stops.first_where(other => other.id == stop.id and other.slot == stop.slot)
      expect stop.held_minutes == (was?.held_minutes else 0)
    }
  }
}

test "whatever is done and whenever, a not-before time lasts just while its stop stays in its run" (
  drawn: DrawnWeek,
  steps: Steps,
) {
  set_time_limit(120s)
  var sheet = drawn.week(), now = drawn.now()
  for crew in 1..=3 {
    stop = sheet.waiting().first() else break
    sheet.move_stop(stop.id, Slot { crew, day: march(crew) }, not_before: 450)
  }

  for step in steps {
    before = copy sheet
    take_step(edit sheet, edit now, step)
    for stop in sheet.stops {
      was = before.stops.first_where(other => other.id == stop.id and other.slot == stop.slot)
      given = if step is :fill_day(_) and stop.slot is some(slot) and sheet.has_begun(slot, now) {
        now.minute_of(slot.day)
      } else {
        0
      }

      expect stop.not_before == (was.map(one => Int(one.not_before)) else given)
    }
  }
}
