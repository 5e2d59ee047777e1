// The words in which a sheet's edits are claimed. None of this is built into the page.
import time { Date }
import ./hours { Now, minutes_per_day }
import ./jobs { Job, Report }
import ./stops { Slot, Stop, any_time }
import ./trucks { Crew }

// How many times a report is on the sheet.
pub spec fn copies(stops: [Stop], report: Report) -> Int {
  stops.sum(stop => if stop.work is :repair(job) { job.reports.count_of(report) } else { 0 })
}

pub spec fn keeps_reports(before: [Stop], after: [Stop]) -> Bool {
  every report: Report { copies(after, report) == copies(before, report) }
}

pub spec fn keeps_reports_but(number: Int, before: [Stop], after: [Stop]) -> Bool {
  every report: Report {
    report.number == number or copies(after, report) == copies(before, report)
  }
}

// The job `id` has this report in place of the one with its number, and nothing else has changed.
pub spec fn is_replaced(before: [Stop], after: [Stop], id: Int, report: Report) -> Bool {
  after.size == before.size
    and (every at, stop in before {
      if stop.id == id and stop.work is :repair(job) {
        after[at].work is :repair(corrected)
          and after[at] == Stop { ..stop, work: :repair(corrected) }
          and corrected.reports.size == job.reports.size
          and (every i, other in job.reports {
            corrected.reports[i] == (if other.number == report.number { report } else { other })
          })
      } else {
        after[at] == stop
      }
    })
}

// This report is waiting by itself. The job `id` has lost the one with its number, and nothing else
// has changed.
pub spec fn is_split_off(before: [Stop], after: [Stop], id: Int, report: Report) -> Bool {
  after.size == before.size + 1
    and after[before.size]
      == Stop { id: after[before.size].id, work: :repair(Job { reports: [report] }) }
    and (every at, stop in before {
      if stop.id == id and stop.work is :repair(job) {
        after[at].work is :repair(rest)
          and after[at] == Stop { ..stop, work: :repair(rest) }
          and (any i, other in job.reports {
            other.number == report.number and rest.reports == job.reports.without(i)
          })
      } else {
        after[at] == stop
      }
    })
}

// The correction gives one of the job's reports a new corner.
pub spec fn is_moved(report: Report, job: Job) -> Bool {
  any before in job.reports {
    before.number == report.number and before.place.corner != report.place.corner
  }
}

// The job has reports with other numbers, and they're all more than two blocks from this one.
pub spec fn is_far_from_the_rest(report: Report, job: Job) -> Bool {
  here = report.place.corner
  (any other in job.reports { other.number != report.number })
    and (every other in job.reports {
      there = other.place.corner
      other.number == report.number
        or (here.street - there.street).abs() + (here.avenue - there.avenue).abs() > 2
    })
}

// The report with this number is in a job that's been ticked off.
spec fn is_repaired(stops: [Stop], number: Int) -> Bool {
  any stop in stops {
    stop.repaired_on is not none
      and stop.work is :repair(job)
      and (any report in job.reports { report.number == number })
  }
}

pub spec fn marks_none_repaired(before: [Stop], after: [Stop]) -> Bool {
  every number: Int {
    is_repaired(before, number) or not is_repaired(after, number)
  }
}

// Each ticked-off repair is still there as it was, with its run and its date.
pub spec fn keeps_repaired(before: [Stop], after: [Stop]) -> Bool {
  every stop in before { stop.repaired_on is none or after.has(stop) }
}

// These minutes belong to a stop's stay in one run. A stop that's in the same run as before has the
// same number of them, and any other has 0.
pub spec fn lasts_for_one_run(before: [Stop], after: [Stop], minutes: fn(Stop) -> Int) -> Bool {
  every stop in after {
    (every earlier in before {
      if earlier.id == stop.id and earlier.slot == stop.slot { minutes(stop) == minutes(earlier) }
    })
      and (minutes(stop) == 0
        or (any earlier in before { earlier.id == stop.id and earlier.slot == stop.slot }))
  }
}

// The repair as it is once it's waiting again.
pub spec fn sent_back(stop: Stop) -> Stop {
  Stop { ..stop, slot: none, held_minutes: 0, not_before: any_time }
}

// A repair that's still to be made.
pub spec fn is_unmade(stop: Stop) -> Bool { stop.work is :repair(_) and stop.repaired_on is none }

// The time as a run on this day counts it.
pub spec fn minute_of(day: Date, now: Now) -> Int {
  (now.day.day_number() - day.day_number()) * minutes_per_day + now.minute
}

// A run is over from the minute that its crew's shift ends, which may be after midnight. If its
// crew has been removed, it's over once its day has gone.
pub spec fn is_over(slot: Slot, crews: [Crew], now: Now) -> Bool {
  minute = minute_of(slot.day, now)
  if crews.all(crew => crew.id != slot.crew) { return minute >= minutes_per_day }
  any crew in crews { crew.id == slot.crew and minute >= crew.shift.end() }
}

// From the minute that its crew's shift starts, or else its day does if the crew has been removed.
pub spec fn has_begun(slot: Slot, crews: [Crew], now: Now) -> Bool {
  minute = minute_of(slot.day, now)
  if crews.all(crew => crew.id != slot.crew) { return minute >= 0 }
  any crew in crews { crew.id == slot.crew and minute >= crew.shift.from }
}

pub spec fn is_off(slot: Slot, crews: [Crew]) -> Bool {
  any crew in crews {
    crew.id == slot.crew and not crew.calendar.works_on(slot.day)
  }
}

pub spec fn is_to_be_driven(slot: Slot, crews: [Crew], now: Now) -> Bool {
  not (is_off(slot, crews) or is_over(slot, crews, now))
}

// No unmade repair is in a run on its crew's day off, unless that run is over.
pub spec fn respects_days_off(stops: [Stop], crews: [Crew], now: Now) -> Bool {
  every stop in stops {
    if is_unmade(stop) and stop.slot is some(slot) and is_off(slot, crews) {
      is_over(slot, crews, now)
    }
  }
}

// One crew's stops for one day, in order.
pub spec fn in_run(stops: [Stop], slot: Slot) -> [Stop] { stops.filter(stop => stop.slot == slot) }

pub spec fn all_but(stops: [Stop], id: Int) -> [Stop] { stops.filter(stop => stop.id != id) }

pub spec fn inserted(stops: [Stop], index: Int, stop: Stop) -> [Stop] {
  if 0 <= index <= stops.size { stops[..index] + [stop] + stops[index..] } else { stops }
}

// `stop` went in ahead of the stop with that id, or else last, and the rest kept their order.
pub spec fn lands_ahead_of(before: [Stop], after: [Stop], stop: Stop, ahead_of: Int?) -> Bool {
  (if ahead_of is none { after == before + [stop] })
    and (every i, next in before {
      if ahead_of == next.id { after == inserted(before, i, stop) }
    })
}

pub spec fn has_distinct_ids(stops: [Stop]) -> Bool {
  every later in 0..stops.size {
    every earlier in 0..later { stops[earlier].id != stops[later].id }
  }
}

pub proof fn removes_just_one(stops: [Stop], at: Int) {
  require has_distinct_ids(stops) and 0 <= at < stops.size
  claim all_but(stops, stops[at].id) == stops.without(at)
}

// To go ahead of a stop in the sheet's list is to go ahead of it in its run.
pub proof fn lands_in_run(stops: [Stop], at: Int, stop: Stop, slot: Slot, ahead_of: Int?) {
  require has_distinct_ids(stops) and stop.slot == slot
  require at == (stops.find_where(other => other.id == ahead_of) else stops.size)
  claim lands_ahead_of(in_run(stops, slot), in_run(inserted(stops, at, stop), slot), stop, ahead_of)

  spec ahead = in_run(stops[..at], slot)
  prove every other in ahead { other.id != ahead_of }
  if at < stops.size {
    spec rest = in_run(stops[at + 1..], slot)
    prove every other in rest { other.id != ahead_of }
  }
}

pub proof fn filter_within(stops: [Stop], wide: fn(Stop) -> Bool, narrow: fn(Stop) -> Bool) {
  require every stop in stops { wide(stop) or not narrow(stop) }
  claim stops.filter(wide).filter(narrow) == stops.filter(narrow)

  if stops.size > 0 { filter_within(stops[1..], wide, narrow) }
}

pub proof fn filter_without(stops: [Stop], at: Int, keep: fn(Stop) -> Bool) {
  require 0 <= at < stops.size and not keep(stops[at])
  claim stops.without(at).filter(keep) == stops.filter(keep)
}

// A run doesn't notice the loss of a stop that isn't in it.
pub proof fn run_without(stops: [Stop], id: Int, slot: Slot) {
  require every stop in stops { stop.id != id or stop.slot != slot }
  claim in_run(all_but(stops, id), slot) == in_run(stops, slot)
}

pub spec fn taken_out(stops: [Stop], is_leaving: pure fn(Stop) -> Bool) -> [Stop] {
  stops
    .filter(stop => stop.is_repair() or stop.is_repaired() or not is_leaving(stop))
    .map(stop => if stop.is_unmade() and is_leaving(stop) { sent_back(stop) } else { stop })
}

pub proof fn run_taken_out(stops: [Stop], is_leaving: pure fn(Stop) -> Bool, slot: Slot) {
  claim in_run(taken_out(stops, is_leaving), slot)
    == in_run(stops, slot).filter(stop => stop.is_repaired() or not is_leaving(stop))

  if stops.size > 0 { run_taken_out(stops[1..], is_leaving, slot) }
}
