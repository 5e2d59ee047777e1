// Plans or clears today and the next six days together, in the runs whose shifts haven't begun.
import time { Date }
import ./hours { Now, days_after }
import ./planner { Terms, slot_in }
import ./promises { is_planned_in_time }
import ./sheet { Sheet }
import ./sheet_spec { in_run, is_unmade, keeps_repaired, keeps_reports, sent_back }
import ./stops { Slot, Stop }
import ./week_spec { is_ahead, keeps_promises, only_fills_week }

pub fn days_of_week(today: Date) -> List<Date> {
  claim every day: Date { result.has(day) == week_spec.is_in_week(day, today) }

  today.through(days_after(today, 6))
}

// What became of the repairs that were waiting.
pub data Tally { in_time: Int, late: Int, waiting: Int }

pub fn plan_week(edit sheet: Sheet, now: Now) -> Tally {
  claim only_fills_week(old sheet, sheet, now)

  // Nobody who was told that their repair is planned in time loses that, to make room for another.
  claim keeps_promises(old sheet, sheet, now)
  claim if after_first_round(old sheet, now) returns early { keeps_promises(early, sheet, now) }

  given = sheet.waiting()
  sheet = after_first_round(sheet, now)
  spec first = sheet

  // These come earliest promise first, so they're the second round and then the third.
  plan_round(edit sheet, sheet.waiting(), Terms { spares_begun_runs: true }, now)

  // The later rounds only add to what the first left, so its promises last as the older ones do.
  proof week_spec.fills_add_up(old sheet, first, sheet, now)
  proof week_spec.filling_keeps_promises(old sheet, sheet, now)

  // This is the same argument, from the sheet that the first round left.
  proof week_spec.filling_keeps_promises(first, sheet, now)

  in_time = given.count(stop => is_planned_in_time(sheet, stop.id, now))
  waiting = sheet.waiting().size
  Tally { in_time, late: given.size - in_time - waiting, waiting }
}

// The repairs that are due within the week go first, and only where they're in time.
fn after_first_round(take sheet: Sheet, now: Now) -> Sheet {
  claim only_fills_week(old sheet, result, now)

  week = days_of_week(now.day)
  due = sheet.waiting().filter(stop => stop.work is :repair(job) and week.has(job.promised()))
  plan_round(edit sheet, due, Terms { spares_begun_runs: true, must_meet_date: true }, now)
  sheet
}

// Puts each repair in turn on the earliest day that takes it.
fn plan_round(edit sheet: Sheet, stops: [Stop], terms: Terms, now: Now) {
  proved require terms.spares_begun_runs
  claim only_fills_week(old sheet, sheet, now)

  week = days_of_week(now.day)
  for stop in stops {
    for day in week {
      // Each repair only fills the week, and so do any number of them.
      invariant only_fills_week(old sheet, sheet, now)

      spec before = sheet
      is_placed = slot_in(edit sheet, stop.id, day, now, terms: terms)
      proof week_spec.fills_add_up(old sheet, before, sheet, now)
      if is_placed { break }
    }
  }
}

// Returns how many repairs went back to waiting.
pub fn clear_week(edit sheet: Sheet, now: Now) -> Int {
  claim keeps_reports(old sheet.stops, sheet.stops) and keeps_repaired(old sheet.stops, sheet.stops)
  claim every slot: Slot {
    if is_ahead(slot, old sheet, now) {
      every stop in in_run(sheet.stops, slot) { stop.is_repaired() }
    } else {
      in_run(sheet.stops, slot) == in_run(old sheet.stops, slot)
    }
  }

  claim every stop in old sheet.stops {
    if is_unmade(stop) and stop.slot is some(slot) and is_ahead(slot, old sheet, now) {
      sheet.stops.has(sent_back(stop))
    }
  }

  week = days_of_week(now.day)
  leaving = sheet.stops.filter(
    stop => stop.slot is some(slot) and week.has(slot.day) and not sheet.has_begun(slot, now)
  )

  sheet.take_out(stop => leaving.has(stop))
}
