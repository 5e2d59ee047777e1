import ./calendar { Calendar }
import ./drawn { DrawnWeek }
import ./fixtures {
  ana, ana_on, friday_night_bo, kept_ids, march, noon, one_a_day, report, sheet_of, thursday_cy,
  weekday_sheet,
}
import ./hours { Hours, clock }
import ./jobs { Report }
import ./stops { Slot }
import ./trucks { Crew }

// The day in March on which each repair is planned, in the order of their reports.
fn days_planned(sheet: Sheet) -> List<Int> {
  repairs = sheet.stops.filter(stop => stop.is_repair()).sorted_by(stop => stop.id)
  repairs.map(stop => if stop.slot is some(slot) { Int(slot.day.day) } else { 0 })
}

fn times_of(sheet: Sheet, id: Int) -> Text? {
  visit = try sheet.planned_visit(try sheet.stop(id))
  "{clock(visit.starts)}–{clock(visit.ends())}"
}

test "the promises that can be kept go ahead of overdue work, and that ahead of next week's" {
  var sheet = one_a_day()
  expect plan_week(edit sheet, noon(1)) == Tally { in_time: 2, late: 2, waiting: 1 }
  expect days_planned(sheet) == [4, 2, 5, 3, 0]
}

test "a run is left alone from the minute that its shift begins" {
  (minute, day) = each((419, 1), (420, 2))
  var sheet = weekday_sheet([report(1, at: "A2", due: 12)])
  expect plan_week(edit sheet, Now { day: march(1), minute })
    == Tally { in_time: 1, late: 0, waiting: 0 }
  expect sheet.stop(1)?.slot == ana_on(day) and times_of(sheet, 1) == "07:02–07:44"
}

test "a night repair that ends on a day off is in time if it's due then, and late if it's due before" {
  (due, in_time) = each((5, 0), (6, 1))
  var sheet = sheet_of([report(1, at: "A2", due: due)])
  sheet.save_crew(friday_night_bo())
  expect plan_week(edit sheet, noon(1)) == Tally { in_time, late: 1 - in_time, waiting: 0 }
  expect sheet.stop(1)?.slot == ana_on(5) and times_of(sheet, 1) == "23:32–00:14"
}

test "a large hole waits for the day of the crew that can carry it" {
  var sheet = weekday_sheet([Report { ..report(1, at: "A2", due: 4), width_cm: 150 }])
  sheet.add_crew(thursday_cy())
  expect plan_week(edit sheet, noon(1)) == Tally { in_time: 1, late: 0, waiting: 0 }
  expect sheet.stop(1)?.slot == Slot { crew: 2, day: march(4) }
  expect times_of(sheet, 1) == "07:02–08:22"
}

test "the week's seventh day is in it, both for runs and for promises, and the eighth isn't" {
  // There's room for one repair, on March 7. The other is overdue.
  (due, days) = each((7, [0, 7]), (8, [7, 0]))
  var sheet =
    sheet_of([Report { ..report(1), promised: days_after(march(1), -1) }, report(2, due: due)])
  sheet.save_crew(Crew {
    ..ana,
    shift: Hours { from: 420, to: 480 },
    calendar: Calendar { weekdays: [1, 7] },
  })

  _ = plan_week(edit sheet, noon(1))
  expect days_planned(sheet) == days
}

test "with no crews, or nothing waiting, nothing changes" {
  var sheet = sheet_of([])
  expect plan_week(edit sheet, noon(1)) == Tally { in_time: 0, late: 0, waiting: 0 }
  sheet.add_report(report(1))
  sheet.remove_crew(1)
  expect plan_week(edit sheet, noon(1)) == Tally { in_time: 0, late: 0, waiting: 1 }
}

// The sheet once the repair has gone on the earliest day that suits. Each day is tried as Fill the
// runs would, with the crews that have set out hidden from it.
fn on_earliest_day(sheet: Sheet, id: Int, has_to_be_kept: Bool, now: Now) -> Sheet? {
  for day in 1..=7 {
    var tried = sheet
    for crew in sheet.crews.filter(crew => day == 1 and crew.shift.from <= now.minute) {
      tried.save_crew(Crew { ..crew, calendar: Calendar { weekdays: [2] } })
    }

    if not slot_in(edit tried, id, march(day), now) { continue }
    for crew in sheet.crews { tried.save_crew(crew) }
    if not has_to_be_kept or kept_ids(tried, now).has(id) { return tried }
  }

  none
}

// The sheet after each of the three rounds, worked out from their description.
fn rounds_by_hand(before: Sheet, now: Now) -> List<Sheet> {
  var sheet = copy before, rounds = List<Sheet>()
  for round in 1..=3 {
    queue = sheet.stops
      .filter(stop => stop.is_waiting())
      .filter_map(stop => stop.job().map(job => (job.promised(), job.number(), stop.id)))
    for (promised, _, id) in queue.sorted() {
      is_its_turn = match round {
        1 => march(1) <= promised <= march(7)
        2 => promised <= march(7)
        else => promised > march(7)
      }

      if is_its_turn and on_earliest_day(sheet, id, round == 1, now) is some(next) { sheet = next }
    }

    rounds.push(sheet)
  }

  rounds
}

test "the week is planned and counted as three rounds by hand would be, and harms nothing" (
  drawn: DrawnWeek,
) {
  set_time_limit(120s)
  (before, now) = (drawn.week(), drawn.now())
  rounds = rounds_by_hand(before, now)
  var sheet = copy before
  tally = plan_week(edit sheet, now)
  expect sheet == rounds[2]

  kept = kept_ids(sheet, now)
  expect (kept_ids(before, now) + kept_ids(rounds[0], now)).all(id => kept.has(id))
  placed = before.waiting().filter(stop => sheet.stop(stop.id)?.slot is not none)
  expect tally == Tally {
    in_time: placed.count(stop => kept.has(stop.id)),
    late: placed.count(stop => not kept.has(stop.id)),
    waiting: before.waiting().size - placed.size,
  }

  for stop in sheet.stops {
    if sheet.planned_visit(stop) is some(visit) and visit.is_flagged() {
      expect before.planned_visit(stop) == visit
    }
  }
}

test "clearing the week leaves a run that has begun, next week's, and what's ticked off" {
  (minute, days, stops_left) = each((419, [1, 0, 0, 0, 8], 5), (420, [1, 1, 0, 0, 8], 6))
  var sheet = sheet_of(List.filled(5, report(0)))
  for i, day in [1, 1, 2, 7, 8] { sheet.move_stop(i + 1, ana_on(day)) }
  sheet.add_refill(:fresh, ana_on(1), ahead_of: 1)
  sheet.add_refill(:top_up, ana_on(2))
  sheet.set_repaired(1, march(1))
  expect clear_week(edit sheet, Now { day: march(1), minute }) == days.count(day => day == 0)
  expect days_planned(sheet) == days and sheet.stops.size == stops_left
}
