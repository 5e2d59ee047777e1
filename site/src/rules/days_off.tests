import ./calendar { Calendar }
import ./drawn { DrawnWeek, Edits, apply }
import ./fixtures { ana, ana_on, march, noon, report, run_ids, waiting_ids, weekday_sheet }
import ./hours { Hours }
import ./ticking { untick }

// On March 1, Ana has the repairs 1, 2 and 3, with the refills 4, 5 and 6 ahead of each in turn.
fn monday() -> Sheet {
  var sheet = weekday_sheet([report(1), report(2), report(3)])
  for id in 1..=3 {
    sheet.add_refill(:top_up, ana_on(1))
    sheet.move_stop(id, ana_on(1))
  }

  sheet
}

test "a day off keeps just the ticked-off repairs, and the refills ahead of them" {
  var sheet = monday()
  sheet.set_repaired(2, march(1))
  expect switch_day(edit sheet, ana_on(1), false, noon(1)) == 2
  expect run_ids(sheet, 1) == [4, 5, 2] and waiting_ids(sheet) == [1, 3]
  expect untick(edit sheet, 2, noon(1)) == 1
  expect run_ids(sheet, 1) == [] and waiting_ids(sheet) == [1, 2, 3] and sheet.stops.size == 3
}

test "finished work in another run doesn't keep a refill" {
  var sheet = monday()
  sheet.add_crew(ana)
  sheet.move_stop(3, Slot { crew: 2, day: march(1) })
  sheet.set_repaired(3, march(1))
  expect switch_day(edit sheet, ana_on(1), false, noon(1)) == 2
  expect run_ids(sheet, 1) == []
}

test "a run is left alone from the minute that it's over, even if a repair is then unticked" {
  (minute, count) = each((899, 2), (900, 0))
  now = Now { day: march(1), minute }
  var sheet = monday()
  sheet.set_repaired(1, march(1))
  expect switch_day(edit sheet, ana_on(1), false, now) == count
  expect untick(edit sheet, 1, now) == min(count, 1)
  expect run_ids(sheet, 1).size == (if count == 0 { 6 } else { 0 })
}

test "a longer shift that reopens a run on a day off empties it" {
  evening = Now { day: march(1), minute: 960 }
  var sheet = monday()
  expect switch_day(edit sheet, ana_on(1), false, evening) == 0
  longer = Crew { ..sheet.crews[0], shift: Hours { from: 420, to: 1020 } }
  expect save_crew(edit sheet, longer, evening) == 3
  expect run_ids(sheet, 1) == []
}

test "a night shift is called off by the day on which it starts" {
  (weekday, count) = each((1, 0), (2, 3))
  var sheet = monday()
  crew = Crew {
    ..ana,
    shift: Hours { from: 1380, to: 300 },
    calendar: Calendar { weekdays: [weekday] },
  }

  expect save_crew(edit sheet, crew, Now { day: march(2), minute: 60 }) == count
}

test "a date that was switched to working keeps its run when its weekday goes" {
  var sheet = monday()
  _ = switch_day(edit sheet, ana_on(1), true, noon(1))
  var crew = copy sheet.crews[0]
  crew.calendar.weekdays = [2]
  expect save_crew(edit sheet, crew, noon(1)) == 0
  expect run_ids(sheet, 1).size == 6 and sheet.is_off(ana_on(8))
}

test "a date that has gone can't be switched" {
  var sheet = monday()
  expect switch_day(edit sheet, ana_on(1), false, noon(2)) == 0
  expect sheet == monday()
}

fn report_numbers(sheet: Sheet) -> List<Int> {
  jobs = sheet.stops.filter_map(stop => stop.job())
  jobs.flat_map(job => job.reports.map(each_report => each_report.number)).sorted()
}

test "whatever is done and whenever, no work is stranded on a day off, lost or undone" (
  drawn: DrawnWeek,
  edits: Edits,
) {
  set_time_limit(120s)
  var sheet = drawn.week(), now = drawn.now()
  for change in edits {
    before = copy sheet
    apply(edit sheet, edit now, change)
    expect report_numbers(sheet) == report_numbers(before)

    // These four may be aimed at a ticked-off repair.
    if not (change is :untick(_) | :tick_off(_) | :split_off(_) | :wait_for_lane(_)) {
      expect before.stops.all(stop => not stop.is_repaired() or sheet.stops.has(stop))
    }

    for stop in sheet.stops {
      if stop.is_unmade() and stop.slot is some(slot) {
        expect sheet.crews[slot.crew - 1].calendar.works_on(slot.day) or sheet.is_over(slot, now)
      }
    }
  }
}
