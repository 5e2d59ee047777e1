// Which promised dates the plan keeps, and which it misses.
import time { Date }
import ./hours { Now, days_after, minutes_per_day }
import ./jobs { Job }
import ./lanes { first_clear_start }
import ./promise_spec {
  could_still_be_kept, has_no_crew_in_time, has_no_free_stretch, is_too_large, right_verdict,
  works_by,
}
import ./runs { Visit }
import ./sheet { Sheet }
import ./sheet_spec { is_over }
import ./stops { Stop }
import ./trucks { Crew }

pub type Outlook =
  | repaired(day: Date)
  | planned(day: Date)
  // It's in a run, but can't be made as planned.
  | flagged(day: Date, visit: Visit)
  // Its run is over, and nobody has ticked it off.
  | unconfirmed(day: Date)
  | waiting

// A promise that's still to plan has no run yet, and there's time to give it one.
pub type Verdict = missed | to_plan | kept | repaired

// Why no run could make a repair on any day, or else on any day that's soon enough.
pub type Obstacle = too_large | no_free_stretch | no_crew_in_time

// Only a repair that's waiting or unconfirmed has obstacles. In a run, its flags say as much.
pub data Promise {
  stop: Stop,
  job: Job,
  outlook: Outlook,
  obstacles: List<Obstacle>,
  verdict: Verdict,
}

fn has_shift_by(crew: Crew, promised: Date, sheet: Sheet, now: Now) -> Bool {
  claim result == works_by(crew, promised, sheet, now)

  // A night shift from yesterday may still be out, but none from before that.
  sheet.next_shift(crew, days_after(now.day, -2), now) <= promised
}

pub fn obstacles_to(job: Job, sheet: Sheet, now: Now) -> List<Obstacle> {
  claim result.has(:too_large) == is_too_large(job, sheet)
  claim result.has(:no_free_stretch) == has_no_free_stretch(job, sheet)

  // The crews' days are a reason only for a repair that would otherwise be still to plan.
  spec is_impossible = is_too_large(job, sheet) or has_no_free_stretch(job, sheet)
  claim result.has(:no_crew_in_time)
    == (not is_impossible and now.day < job.promised() and has_no_crew_in_time(job, sheet, now))
  claim result.is_empty() == not (is_impossible or result.has(:no_crew_in_time))

  var found = List<Obstacle>()
  if sheet.crews.map(crew => crew.capacity_kg).max() is some(largest) and job.kg() > largest {
    found.push(:too_large)
  }

  if first_clear_start(sheet.city.keep_open, job, 0) is none { found.push(:no_free_stretch) }

  if not found.is_empty() or job.promised() <= now.day or sheet.crews.is_empty() { return found }
  has_crew = sheet.crews.any(
    crew => job.kg() <= crew.capacity_kg and has_shift_by(crew, job.promised(), sheet, now)
  )

  if has_crew { [] } else { [:no_crew_in_time] }
}

fn outlook_for(sheet: Sheet, stop: Stop, now: Now) -> Outlook {
  if stop.repaired_on is some(day) { return :repaired(day) }
  slot = stop.slot else return :waiting
  if sheet.is_over(slot, now) { return :unconfirmed(slot.day) }
  visit = sheet.planned_visit(stop) else return :waiting
  if visit.is_flagged() { :flagged(slot.day, visit) } else { :planned(visit.end_day(slot.day)) }
}

fn verdict_on(outlook: Outlook, promised: Date, today: Date) -> Verdict {
  match outlook {
    :repaired(_) => :repaired
    :planned(day) => if day <= promised and today <= promised { :kept } else { :missed }
    :flagged(_, _) => :missed
    :unconfirmed(_) | :waiting => if promised <= today { :missed } else { :to_plan }
  }
}

fn judge(sheet: Sheet, stop: Stop, job: Job, now: Now) -> Promise {
  proved require sheet.stops.has(stop)
  claim result.stop == stop and result.job == job
  claim result.verdict == right_verdict(stop, job, sheet, now)

  // The verdict doesn't say which repairs the page asks about, and this does.
  claim (result.outlook is :unconfirmed(_))
    == (not stop.is_repaired() and stop.slot is some(slot) and is_over(slot, sheet.crews, now))

  // This follows from the verdict, and is a check on that rule: no promise is left as still to plan
  // when it's already lost.
  claim if result.verdict == :to_plan { could_still_be_kept(job, sheet, now) }

  outlook = outlook_for(sheet, stop, now)
  obstacles = if outlook is :waiting | :unconfirmed(_) { obstacles_to(job, sheet, now) } else { [] }
  verdict = if obstacles.is_empty() {
    verdict_on(outlook, job.promised(), now.day)
  } else {
    :missed
  }

  Promise { stop, job, outlook, obstacles, verdict }
}

pub fn is_planned_in_time(sheet: Sheet, id: Int, now: Now) -> Bool {
  claim result
    == (sheet.stop(id) is some(stop)
      and stop.work is :repair(job)
      and right_verdict(stop, job, sheet, now) == :kept)

  stop = sheet.stop(id) else return false
  stop.work is :repair(job) and judge(sheet, stop, job, now).verdict == :kept
}

// A promise for each job, with the earliest first.
pub fn review(sheet: Sheet, now: Now) -> List<Promise> {
  claim result.size == sheet.stops.count(stop => stop.is_repair())
  claim is_permutation(
    result.map(promise => promise.stop),
    sheet.stops.filter(stop => stop.work is :repair(_)),
  )
  claim every promise in result {
    promise.stop.work == :repair(promise.job)
      and promise.verdict == right_verdict(promise.stop, promise.job, sheet, now)
  }

  claim every i in 1..result.size { result[i - 1].job.promised() <= result[i].job.promised() }

  // Once a caller's date has gone by with the hole still there, it's on the list of missed
  // promises.
  claim every promise in result {
    if not promise.stop.is_repaired()
        and (any report in promise.job.reports { report.promised < now.day }) {
      promise.verdict == :missed
    }
  }

  // No repair is planned in time in a run whose crew has gone home.
  claim every promise in result {
    every crew in sheet.crews {
      if promise.verdict == :kept and promise.stop.slot is some(slot) and slot.crew == crew.id {
        now.day.day_number() * minutes_per_day + now.minute
          < slot.day.day_number() * minutes_per_day + crew.shift.end()
      }
    }
  }

  var promises = List<Promise>()
  for stop in sheet.stops {
    if stop.work is :repair(job) { promises.push(judge(sheet, stop, job, now)) }
  }

  promises.sorted_by(promise => (promise.job.promised(), promise.job.number()))
}
