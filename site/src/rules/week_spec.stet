// What planning and clearing the week are proved against. None of this is built into the page.
import time { Date }
import ./hours { Now }
import ./planner_spec { is_filled_from }
import ./promises { is_planned_in_time }
import ./run_spec { stops_of }
import ./runs { Run, Visit }
import ./sheet { Sheet }
import ./sheet_spec { has_begun, in_run, is_off, keeps_repaired, keeps_reports }
import ./stops { Slot, Stop }
import ./trucks { Crew }

pub spec fn is_in_week(day: Date, today: Date) -> Bool {
  0 <= day.day_number() - today.day_number() <= 6
}

// The run is in the week, and its shift hasn't begun.
pub spec fn is_ahead(slot: Slot, sheet: Sheet, now: Now) -> Bool {
  is_in_week(slot.day, now.day) and not has_begun(slot, sheet.crews, now)
}

// No report is lost and no finished repair is undone. The runs that are ahead and being worked are
// only filled, and the rest are left alone.
pub spec fn only_fills_week(before: Sheet, after: Sheet, now: Now) -> Bool {
  after.city == before.city
    and after.crews == before.crews
    and keeps_reports(before.stops, after.stops)
    and keeps_repaired(before.stops, after.stops)
    and (every slot: Slot {
      (is_ahead(slot, before, now) and not is_off(slot, before.crews))
        or in_run(after.stops, slot) == in_run(before.stops, slot)
    })
    and (every crew in before.crews {
      every day: Date {
        slot = Slot { crew: crew.id, day }
        is_filled_from(
          in_run(before.stops, slot),
          in_run(after.stops, slot),
          crew,
          before.city,
          day,
        )
      }
    })
}

pub spec fn keeps_promises(before: Sheet, after: Sheet, now: Now) -> Bool {
  every id: Int {
    if is_planned_in_time(before, id, now) returns was_kept {
      if is_planned_in_time(after, id, now) returns is_kept { is_kept or not was_kept }
    }
  }
}

pub proof fn fills_add_up(first: Sheet, second: Sheet, third: Sheet, now: Now) {
  require only_fills_week(first, second, now) and only_fills_week(second, third, now)
  claim only_fills_week(first, third, now)

  prove every crew in first.crews {
    every day: Date {
      slot = Slot { crew: crew.id, day }
      is_filled_from(in_run(first.stops, slot), in_run(third.stops, slot), crew, first.city, day)
    }
  } by {
    spec slot = Slot { crew: crew.id, day }
    planner_spec.filled_twice(
      in_run(first.stops, slot),
      in_run(second.stops, slot),
      in_run(third.stops, slot),
      crew,
      first.city,
      day,
    )
  }
}

pub proof fn filling_keeps_promises(before: Sheet, after: Sheet, now: Now) {
  require only_fills_week(before, after, now)
  claim keeps_promises(before, after, now)

  prove every id: Int {
    if is_planned_in_time(before, id, now) returns was_kept {
      if is_planned_in_time(after, id, now) returns is_kept { is_kept or not was_kept }
    }
  } by {
    if is_planned_in_time(before, id, now) returns true {
      filling_keeps_one(before, after, id, now)
    }
  }
}

proof fn filling_keeps_one(before: Sheet, after: Sheet, id: Int, now: Now) {
  require only_fills_week(before, after, now)
  require is_planned_in_time(before, id, now) returns _ and is_planned_in_time(before, id, now)
  claim if is_planned_in_time(after, id, now) returns is_kept { is_kept }

  if before.stop(id) is some(stop)
      and stop.slot is some(slot)
      and before.crew(slot.crew) is some(crew)
      and before.planned_visit(stop) is some(kept) {
    stays_on_sheet(before, after, stop, crew, slot.day, now)
    if before.run(crew, slot.day) returns unfilled {
      if after.run(crew, slot.day) returns filled {
        visited_once(before, slot, unfilled, kept)
        planner_spec.stays_kept(unfilled, filled, kept, before.city, slot.day)
      }
    }
  }
}

proof fn stays_on_sheet(before: Sheet, after: Sheet, stop: Stop, crew: Crew, day: Date, now: Now) {
  spec slot = Slot { crew: crew.id, day }

  require only_fills_week(before, after, now)
  require before.stops.has(stop) and before.crews.has(crew) and stop.slot == slot

  claim after.stops.has(stop) and after.stop(stop.id) == stop

  planner_spec.within_has_all(in_run(before.stops, slot), in_run(after.stops, slot))
}

// No two stops share a report, so a job is met only once in its run.
proof fn visited_once(sheet: Sheet, slot: Slot, run: Run, known: Visit) {
  spec stops = in_run(sheet.stops, slot)

  require stops_of(run) == stops and run.visits.has(known) and known.stop.is_repair()

  claim every visit in run.visits { visit == known or visit.stop.work != known.stop.work }

  prove every a in sheet.stops {
    every b in sheet.stops { a == b or not a.is_repair() or a.work != b.work }
  }
}
