// What planning and clearing the week are proved against. None of this is built into the page.
import time { Date }
import ./hours { Now }
import ./planner_spec { is_filled_from }
import ./promises { is_planned_in_time }
import ./sheet { Sheet }
import ./sheet_spec { has_begun, in_run, is_off, keeps_finished, keeps_reports }
import ./stops { Slot }

pub spec fn is_in_week(day: Date, today: Date) -> Bool {
  0 <= day.day_number() - today.day_number() <= 6
}

// The run is in the week, and its shift hasn't begun.
pub spec fn is_ahead(slot: Slot, sheet: Sheet, now: Now) -> Bool {
  is_in_week(slot.day, now.day) and not has_begun(slot, sheet.crews, now)
}

// No report is lost and no finished repair is undone. The runs that are ahead and being worked are
// only filled, and the rest are left alone.
pub spec fn only_fills_week(before: Sheet, after: Sheet, now: Now) -> Bool {
  after.city == before.city
    and after.crews == before.crews
    and keeps_reports(before.stops, after.stops)
    and keeps_finished(before.stops, after.stops)
    and (every slot: Slot {
      (is_ahead(slot, before, now) and not is_off(slot, before.crews))
        or in_run(after.stops, slot) == in_run(before.stops, slot)
    })
    and (every crew in before.crews {
      every day: Date {
        slot = Slot { crew: crew.id, day }
        is_filled_from(
          in_run(before.stops, slot),
          in_run(after.stops, slot),
          crew,
          before.city,
          day,
        )
      }
    })
}

pub spec fn keeps_promises(before: Sheet, after: Sheet, now: Now) -> Bool {
  every id: Int {
    if is_planned_in_time(before, id, now) returns was_kept {
      if is_planned_in_time(after, id, now) returns is_kept { is_kept or not was_kept }
    }
  }
}
