// What the planner is proved against. None of this is built into the page.
import time { Date }
import ./city { City }
import ./hours { Now, minutes_per_day }
import ./past_spec { has_same_past }
import ./planner { Plan }
import ./run_spec { has_no_flag, has_same_work, is_estimate, is_repaired_or_unflagged, stops_of }
import ./runs { Run, Visit }
import ./sheet { Sheet }
import ./sheet_spec {
  has_begun, in_run, inserted, is_off, is_over, is_unmade, keeps_repaired, keeps_reports,
}
import ./stops { Slot, Stop, Work }
import ./trucks { Crew }

// The plan's run is the estimate of the old stops, in their order, with just the repair and the
// plan's refill added. Neither goes ahead of work that's been done, or changes the day up to the
// repair's not-before time.
pub spec fn is_plan_for(plan: Plan, run: Run, repair: Stop, city: City) -> Bool {
  plan.repair == Stop { ..repair, waits_for_lane: plan.repair.waits_for_lane }
    and plan.run.crew == run.crew
    and is_estimate(plan.run, city)
    and adds_to(plan, stops_of(run))
    and (if is_estimate(run, city) { has_same_past(run, plan.run, repair.not_before, city) })
}

pub spec fn adds_to(plan: Plan, before: [Stop]) -> Bool {
  (plain, not_before) = (inserted(before, plan.index, plan.repair), plan.repair.not_before)
  is_ahead_of_no_work(before, plan.index) and match plan.refill {
    some((index, kind)) => is_ahead_of_no_work(plain, index)
      and stops_of(plan.run)
        == inserted(plain, index, Stop { id: 0, work: :refill(kind), not_before })
    none => stops_of(plan.run) == plain
  }
}

// The repair is one of the sheet's waiting ones, as it would be in this working day's run.
pub spec fn is_ready_to_add(repair: Stop, slot: Slot, sheet: Sheet) -> Bool {
  (waits_for_lane, not_before) = (repair.waits_for_lane, repair.not_before)
  not is_off(slot, sheet.crews)
    and sheet.stop(repair.id) is some(stop)
    and stop.is_waiting()
    and repair == Stop { ..stop, slot, waits_for_lane, not_before }
}

spec fn is_ahead_of_no_work(stops: [Stop], index: Int) -> Bool {
  0 <= index <= stops.size and (every i in index..stops.size { stops[i].repaired_on is none })
}

pub spec fn changes_one_run(before: Sheet, after: Sheet, slot: Slot) -> Bool {
  after.city == before.city
    and after.crews == before.crews
    and keeps_reports(before.stops, after.stops)
    and keeps_repaired(before.stops, after.stops)
    and (every other: Slot {
      other == slot or in_run(after.stops, other) == in_run(before.stops, other)
    })
}

// No report is lost or repeated, other days are left alone, and this day's runs are only filled.
pub spec fn only_fills(before: Sheet, after: Sheet, day: Date) -> Bool {
  after.city == before.city
    and after.crews == before.crews
    and keeps_reports(before.stops, after.stops)
    and keeps_repaired(before.stops, after.stops)
    and (every slot: Slot {
      slot.day == day or in_run(after.stops, slot) == in_run(before.stops, slot)
    })
    and (every crew in before.crews {
      slot = Slot { crew: crew.id, day }
      is_filled_from(in_run(before.stops, slot), in_run(after.stops, slot), crew, before.city, day)
    })
}

// No work is given to a crew that's off, or has gone home.
pub spec fn spares_runs_off_or_over(before: Sheet, after: Sheet, now: Now) -> Bool {
  every slot: Slot {
    if is_off(slot, before.crews) or is_over(slot, before.crews, now) {
      in_run(after.stops, slot) == in_run(before.stops, slot)
    }
  }
}

pub spec fn spares_begun_runs(before: Sheet, after: Sheet, now: Now) -> Bool {
  every slot: Slot {
    if has_begun(slot, before.crews, now) {
      in_run(after.stops, slot) == in_run(before.stops, slot)
    }
  }
}

pub proof fn fills_add_up(first: Sheet, second: Sheet, third: Sheet, day: Date) {
  require only_fills(first, second, day) and only_fills(second, third, day)
  claim only_fills(first, third, day)

  prove every crew in first.crews {
    slot = Slot { crew: crew.id, day }
    is_filled_from(in_run(first.stops, slot), in_run(third.stops, slot), crew, first.city, day)
  } by {
    spec slot = Slot { crew: crew.id, day }
    filled_twice(
      in_run(first.stops, slot),
      in_run(second.stops, slot),
      in_run(third.stops, slot),
      crew,
      first.city,
      day,
    )
  }
}

pub proof fn filled_twice(
  first: [Stop],
  second: [Stop],
  third: [Stop],
  crew: Crew,
  city: City,
  day: Date,
) {
  require is_filled_from(first, second, crew, city, day)
    and is_filled_from(second, third, crew, city, day)
  claim is_filled_from(first, third, crew, city, day)

  within_has_all(first, second)
  within_both(first, second, third)
}

// A run's stops are as they were. Or else they have only been added to, have no flag on what's
// left to do, and keep every date that they kept before.
pub spec fn is_filled_from(
  before: [Stop],
  after: [Stop],
  crew: Crew,
  city: City,
  day: Date,
) -> Bool {
  after == before
    or (is_within(before, after)
      and is_sound(after, crew, city)
      and stays_in_time(before, after, crew, city, day))
}

pub spec fn ends_late(visit: Visit, day: Date) -> Bool {
  visit.stop.work is :repair(job)
    and visit.ends() > (job.promised().day_number() - day.day_number() + 1) * minutes_per_day
}

pub spec fn keeps_dates(run: Run, longer: Run, day: Date) -> Bool {
  every before in run.visits {
    every after in longer.visits {
      after.stop.work != before.stop.work or ends_late(before, day) or not ends_late(after, day)
    }
  }
}

pub spec fn stays_in_time(
  before: [Stop],
  after: [Stop],
  crew: Crew,
  city: City,
  day: Date,
) -> Bool {
  every stop in before {
    if is_in_time(stop.work, before, crew, city, day) {
      is_in_time(stop.work, after, crew, city, day)
    }
  }
}

spec fn is_in_time(work: Work, stops: [Stop], crew: Crew, city: City, day: Date) -> Bool {
  opaque

  every run: Run {
    if run.crew == crew and stops_of(run) == stops and is_estimate(run, city) {
      every visit in run.visits { visit.stop.work != work or not ends_late(visit, day) }
    }
  }
}

// A repair that had no flag and met its date still does, once its run has been filled.
pub proof fn stays_kept(before: Run, after: Run, kept: Visit, city: City, day: Date) {
  require is_estimate(before, city) and is_estimate(after, city) and before.crew == after.crew
  require is_filled_from(stops_of(before), stops_of(after), before.crew, city, day)
  require before.visits.has(kept)
    and is_unmade(kept.stop)
    and has_no_flag(kept)
    and not ends_late(kept, day)
  require every visit in before.visits { visit == kept or visit.stop.work != kept.stop.work }
  claim every visit in after.visits {
    if visit.stop == kept.stop { has_no_flag(visit) and not ends_late(visit, day) }
  }

  if stops_of(after) == stops_of(before) {
    run_spec.same_work_goes_alike(after, before, city, before.visits.size)
  } else {
    in_time_as_estimated(before, kept.stop.work, city, day)
  }
}

proof fn in_time_as_estimated(known: Run, work: Work, city: City, day: Date) {
  require is_estimate(known, city)
  require every visit in known.visits { visit.stop.work != work or not ends_late(visit, day) }
  claim is_in_time(work, stops_of(known), known.crew, city, day)

  prove every run: Run {
    if run.crew == known.crew and stops_of(run) == stops_of(known) and is_estimate(run, city) {
      every visit in run.visits { visit.stop.work != work or not ends_late(visit, day) }
    }
  } by {
    run_spec.same_work_goes_alike(run, known, city, known.visits.size)
  }
}

pub spec fn is_sound(stops: [Stop], crew: Crew, city: City) -> Bool {
  opaque

  every run: Run {
    if run.crew == crew and stops_of(run) == stops and is_estimate(run, city) {
      every visit in run.visits { is_repaired_or_unflagged(visit) }
    }
  }
}

// All of `few` are in `many`, in the same order.
pub spec fn is_within(few: [Stop], many: [Stop]) -> Bool {
  if few.size == 0 { return true }
  if many.size == 0 { return false }
  (few[0] == many[0] and is_within(few[1..], many[1..])) or is_within(few, many[1..])
}

proof fn within_itself(stops: [Stop]) {
  claim is_within(stops, stops)

  if stops.size > 0 { within_itself(stops[1..]) }
}

pub proof fn within_inserted(stops: [Stop], index: Int, stop: Stop) {
  require 0 <= index <= stops.size
  claim is_within(stops, inserted(stops, index, stop))

  if index == 0 { within_itself(stops) } else { within_inserted(stops[1..], index - 1, stop) }
}

pub proof fn within_both(few: [Stop], more: [Stop], many: [Stop]) {
  claim if is_within(few, more) and is_within(more, many) { is_within(few, many) }

  if few.size > 0 and more.size > 0 and many.size > 0 {
    within_both(few, more, many[1..])
    within_both(few, more[1..], many[1..])
    within_both(few[1..], more[1..], many[1..])
  }
}

// What was checked on the plan's run holds for any stops that call for the same work.
pub proof fn sound_as_checked(checked: Run, stops: [Stop], city: City) {
  require is_estimate(checked, city) and has_same_work(stops, stops_of(checked))
  require every visit in checked.visits { is_repaired_or_unflagged(visit) }
  claim is_sound(stops, checked.crew, city)

  prove every run: Run {
    if run.crew == checked.crew and stops_of(run) == stops and is_estimate(run, city) {
      every visit in run.visits { is_repaired_or_unflagged(visit) }
    }
  } by {
    run_spec.same_work_goes_alike(run, checked, city, stops.size)
  }
}

pub proof fn in_time_as_checked(runs: [Run], checked: Run, stops: [Stop], city: City, day: Date) {
  require every run in runs { is_estimate(run, city) }
  require is_estimate(checked, city) and has_same_work(stops, stops_of(checked))
  claim every run in runs {
    if run.crew == checked.crew and keeps_dates(run, checked, day) {
      stays_in_time(stops_of(run), stops, run.crew, city, day)
    }
  } by {
    one_in_time_as_checked(run, checked, stops, city, day)
  }
}

proof fn one_in_time_as_checked(run: Run, checked: Run, stops: [Stop], city: City, day: Date) {
  require is_estimate(run, city) and is_estimate(checked, city) and run.crew == checked.crew
  require keeps_dates(run, checked, day) and has_same_work(stops, stops_of(checked))
  claim stays_in_time(stops_of(run), stops, run.crew, city, day)

  prove every after: Run {
    if after.crew == run.crew and stops_of(after) == stops and is_estimate(after, city) {
      keeps_dates(run, after, day)
    }
  } by {
    run_spec.same_work_goes_alike(after, checked, city, stops.size)
  }
}

pub proof fn within_has_all(few: [Stop], many: [Stop]) {
  claim if is_within(few, many) {
    every stop in few { many.has(stop) }
  }

  if few.size > 0 and many.size > 0 {
    within_has_all(few, many[1..])
    within_has_all(few[1..], many[1..])
  }
}
