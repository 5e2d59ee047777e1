// Which promised dates the plan keeps, and which it misses.
import time { Date }
import ./hours { Now, days_after, minutes_per_day }
import ./jobs { Job }
import ./lanes { first_clear_start, is_clear, is_never_clear }
import ./run_spec { has_no_flag }
import ./runs { Visit }
import ./sheet { Sheet }
import ./sheet_spec { is_over, respects_days_off }
import ./stops { Slot, Stop }
import ./trucks { Crew }

pub type Outlook =
  | repaired(day: Date)
  | planned(day: Date)
  // It's in a run, but can't be made as planned.
  | flagged(day: Date, visit: Visit)
  // Its run is over, and nobody has ticked it off.
  | unconfirmed(day: Date)
  | waiting

// A promise that's still to plan has no run yet, and there's time to give it one.
pub type Verdict = missed | to_plan | kept | repaired

// Why no run could make a repair on any day, or else on any day that's soon enough.
pub type Obstacle = too_large | no_free_stretch | no_crew_in_time

// Only a repair that's waiting or unconfirmed has obstacles. In a run, its flags say as much.
pub data Promise {
  stop: Stop,
  job: Job,
  outlook: Outlook,
  obstacles: List<Obstacle>,
  verdict: Verdict,
}

spec fn is_too_large(job: Job, sheet: Sheet) -> Bool {
  sheet.crews.size > 0 and (every crew in sheet.crews { job.kg() > crew.capacity_kg })
}

// There's no minute of the day at which the repair could start, even if it ran past midnight.
spec fn has_no_free_stretch(job: Job, sheet: Sheet) -> Bool {
  is_never_clear(sheet.city.keep_open, job, 0)
}

// The crew has a working shift that isn't over, and that starts on or before the date.
spec fn works_by(crew: Crew, promised: Date, sheet: Sheet, now: Now) -> Bool {
  any day: Date {
    day <= promised
      and crew.calendar.works_on(day)
      and not is_over(Slot { crew: crew.id, day }, sheet.crews, now)
  }
}

spec fn has_no_crew_in_time(job: Job, sheet: Sheet, now: Now) -> Bool {
  sheet.crews.size > 0
    and (every crew in sheet.crews {
      job.kg() > crew.capacity_kg or not works_by(crew, job.promised(), sheet, now)
    })
}

// The verdict is the one that the stop's own run and its reports' dates call for. A run that's
// still to be driven settles it. Without one, it's missed if it's due or can't be made in time.
spec fn has_right_verdict(promise: Promise, sheet: Sheet, now: Now) -> Bool {
  Promise { stop, job, verdict, .. } = promise
  if stop.repaired_on is not none { return verdict == :repaired }
  if stop.slot is some(slot)
      and not is_over(slot, sheet.crews, now)
      and sheet.crew(slot.crew) is some(crew) {
    return any visit in sheet.run(crew, slot.day).visits {
      is_in_time = every report in job.reports {
        visit.end_day(slot.day) <= report.promised and now.day <= report.promised
      }

      visit.stop == stop
        and verdict == (if has_no_flag(visit) and is_in_time { :kept } else { :missed })
    }
  }

  is_due = any report in job.reports { report.promised <= now.day }
  is_hopeless = is_too_large(job, sheet)
    or has_no_free_stretch(job, sheet)
    or has_no_crew_in_time(job, sheet, now)
  verdict == (if is_due or is_hopeless { :missed } else { :to_plan })
}

spec fn is_kept(stop: Stop, job: Job, sheet: Sheet, now: Now) -> Bool {
  not stop.is_repaired()
    and stop.slot is some(slot)
    and not is_over(slot, sheet.crews, now)
    and sheet.planned_visit(stop) is some(visit)
    and not (visit.is_short or visit.is_cold or visit.is_overtime)
    and visit.broken_rule is none
    and (every report in job.reports {
      visit.end_day(slot.day) <= report.promised and now.day <= report.promised
    })
}

fn has_shift_by(crew: Crew, promised: Date, sheet: Sheet, now: Now) -> Bool {
  claim result == works_by(crew, promised, sheet, now)

  // A night shift from yesterday may still be out, but none from before that.
  sheet.next_shift(crew, days_after(now.day, -2), now) <= promised
}

pub fn obstacles_to(job: Job, sheet: Sheet, now: Now) -> List<Obstacle> {
  claim result.has(:too_large) == is_too_large(job, sheet)
  claim result.has(:no_free_stretch) == has_no_free_stretch(job, sheet)

  // The crews' days are a reason only for a repair that would otherwise be still to plan.
  spec is_impossible = is_too_large(job, sheet) or has_no_free_stretch(job, sheet)
  claim result.has(:no_crew_in_time)
    == (not is_impossible and now.day < job.promised() and has_no_crew_in_time(job, sheet, now))
  claim result.is_empty() == not (is_impossible or result.has(:no_crew_in_time))

  var found = List<Obstacle>()
  if sheet.crews.map(crew => crew.capacity_kg).max() is some(largest) and job.kg() > largest {
    found.push(:too_large)
  }

  if first_clear_start(sheet.city.keep_open, job, 0) is none { found.push(:no_free_stretch) }

  if not found.is_empty() or job.promised() <= now.day or sheet.crews.is_empty() { return found }
  has_crew = sheet.crews.any(
    crew => job.kg() <= crew.capacity_kg and has_shift_by(crew, job.promised(), sheet, now)
  )

  if has_crew { [] } else { [:no_crew_in_time] }
}

fn outlook_for(sheet: Sheet, stop: Stop, now: Now) -> Outlook {
  if stop.repaired_on is some(day) { return :repaired(day) }
  slot = stop.slot else return :waiting
  if sheet.is_over(slot, now) { return :unconfirmed(slot.day) }
  visit = sheet.planned_visit(stop) else return :waiting
  if visit.is_flagged() { :flagged(slot.day, visit) } else { :planned(visit.end_day(slot.day)) }
}

fn verdict_on(outlook: Outlook, promised: Date, today: Date) -> Verdict {
  match outlook {
    :repaired(_) => :repaired
    :planned(day) => if day <= promised and today <= promised { :kept } else { :missed }
    :flagged(_, _) => :missed
    :unconfirmed(_) | :waiting => if promised <= today { :missed } else { :to_plan }
  }
}

fn judge(sheet: Sheet, stop: Stop, job: Job, now: Now) -> Promise {
  claim result.stop == stop and result.job == job
  claim (result.verdict == :repaired) == stop.is_repaired()
  claim if sheet.stops.has(stop) { has_right_verdict(result, sheet, now) }

  // No caller is told that all is well unless a crew can make the repair by that caller's date.
  claim (result.verdict == :kept) == is_kept(stop, job, sheet, now)

  claim if result.verdict == :to_plan {
    every report in job.reports { now.day < report.promised }
  }

  // A promise is left to plan only if some truck could carry its mix, and its roads come free.
  claim if result.verdict == :to_plan {
    (sheet.crews.is_empty() or (any crew in sheet.crews { job.kg() <= crew.capacity_kg }))
      and (any starts in 0..minutes_per_day { is_clear(sheet.city.keep_open, job, starts) })
  }

  // Nor is it left to plan if every crew that could carry it is off until after a caller's date.
  claim if result.verdict == :to_plan and not sheet.crews.is_empty() {
    any crew in sheet.crews {
      job.kg() <= crew.capacity_kg
        and (any day: Date {
          crew.calendar.works_on(day)
            and day.day_number() >= now.day.day_number() - 1
            and (every report in job.reports { day <= report.promised })
        })
    }
  }

  claim if not stop.is_repaired() and (any report in job.reports { report.promised < now.day }) {
    result.verdict == :missed
  }

  // The page asks what became of just these.
  claim (result.outlook is :unconfirmed(_))
    == (not stop.is_repaired() and stop.slot is some(slot) and is_over(slot, sheet.crews, now))

  outlook = outlook_for(sheet, stop, now)
  obstacles = if outlook is :waiting | :unconfirmed(_) { obstacles_to(job, sheet, now) } else { [] }
  verdict = if obstacles.is_empty() {
    verdict_on(outlook, job.promised(), now.day)
  } else {
    :missed
  }

  Promise { stop, job, outlook, obstacles, verdict }
}

pub fn is_planned_in_time(sheet: Sheet, id: Int, now: Now) -> Bool {
  claim result
    == (sheet.stop(id) is some(stop)
      and stop.work is :repair(job)
      and is_kept(stop, job, sheet, now))

  stop = sheet.stop(id) else return false
  stop.work is :repair(job) and judge(sheet, stop, job, now).verdict == :kept
}

// A promise for each job, with the earliest first.
pub fn review(sheet: Sheet, now: Now) -> List<Promise> {
  claim result.size == sheet.stops.count(stop => stop.is_repair())
  claim is_permutation(
    result.map(promise => promise.stop),
    sheet.stops.filter(stop => stop.work is :repair(_)),
  )
  claim every promise in result {
    promise.stop.work == :repair(promise.job) and has_right_verdict(promise, sheet, now)
  }

  claim every i in 1..result.size { result[i - 1].job.promised() <= result[i].job.promised() }

  // Once a caller's date has gone by with the hole still there, it's on the list of missed
  // promises.
  claim every promise in result {
    if not promise.stop.is_repaired()
        and (any report in promise.job.reports { report.promised < now.day }) {
      promise.verdict == :missed
    }
  }

  // No repair is planned in time in a run whose crew has gone home.
  claim every promise in result {
    every crew in sheet.crews {
      if promise.verdict == :kept and promise.stop.slot is some(slot) and slot.crew == crew.id {
        now.day.day_number() * minutes_per_day + now.minute
          < slot.day.day_number() * minutes_per_day + crew.shift.end()
      }
    }
  }

  var promises = List<Promise>()
  for stop in sheet.stops {
    if stop.work is :repair(job) { promises.push(judge(sheet, stop, job, now)) }
  }

  promises.sorted_by(promise => (promise.job.promised(), promise.job.number()))
}

// Records that a repair was made when its run planned it. A run that's still to come has made none.
pub fn tick_off(edit sheet: Sheet, id: Int, today: Date) {
  // No other repair is ticked off, nor one whose run is still to come, and none for a later day.
  claim sheet.stops.size == old sheet.stops.size
  claim every i, before in old sheet.stops {
    sheet.stops[i] == before
      or (before.id == id
        and before.slot is some(slot)
        and sheet.stops[i].repaired_on is some(day)
        and slot.day <= day <= today
        and sheet.stops[i] == Stop { ..before, repaired_on: day })
  }

  claim every now: Now {
    if respects_days_off(old sheet.stops, old sheet.crews, now) {
      respects_days_off(sheet.stops, sheet.crews, now)
    }
  }

  stop = sheet.stop(id) else return
  (some(slot), some(visit)) = (stop.slot, sheet.planned_visit(stop)) else return
  if slot.day <= today {
    sheet.set_repaired(id, [visit.end_day(slot.day), today].min())
  }
}
