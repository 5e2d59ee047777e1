// Everything that the dispatcher has entered, and the rules that every edit has to keep. The edits
// are in the parts under sheet/, by subject.
//
// All the stops are in one list, and each says which run it's in, so a repair can't be in two runs.
// A run's order is the order of its stops in that list.
import json { Json }
import time { Date }
import ./city { City }
import ./hold_up_spec { changes_only_times_from }
import ./hours { Now, RunMinute, minutes_per_day }
import ./jobs { Job, Report }
import ./run_spec { is_estimate, stops_of }
import ./runs { Run, Visit, estimate }
import ./sheet_spec {
  all_but, in_run, is_far_from_the_rest, is_moved, is_replaced, is_split_off, is_to_be_driven,
  is_unmade, keeps_repaired, keeps_reports, keeps_reports_but, lands_ahead_of, lasts_for_one_run,
  marks_none_repaired, respects_days_off, sent_back,
}
import ./stops { HeldMinutes, Slot, Stop, Work, any_time }
import ./trucks { Crew, Refill }

part sheet/reports, sheet/runs, sheet/moves, sheet/shifts, sheet/crews, sheet/forgetting

pub type Sheet {
  pub city: City,
  pub readonly crews: List<Crew> = [],
  pub readonly stops: List<Stop> = [],
  // Pairs of report numbers that look like duplicates, and that the dispatcher says aren't.
  pub kept_apart: List<(Int, Int)> = [],
  // Every row that an import has read, as a report numbered 0, whatever has become of it since.
  pub readonly imported: Set<Report> = Set(),
  next_stop: Int = 1,
  next_report: Int = 1,
  next_crew: Int = 1,
}
  // allow(slow-guard): A sheet holds a few thousand stops at most.
  claim every later in 0..@stops.size {
    every earlier in 0..later { @stops[earlier].id != @stops[later].id }
  }
  claim every stop in @stops { stop.id < @next_stop }
  // A number names one report, so correcting or deleting it can't touch another.
  // allow(slow-guard): A sheet holds a few thousand stops at most.
  claim every later in 0..@stops.size {
    every earlier in 0..later { not share_a_number(@stops[earlier].work, @stops[later].work) }
  }
  claim every stop in @stops { is_well_numbered(stop.work, @next_report) }
  // An id names one crew, so a repair is on one job sheet.
  // allow(slow-guard): A city has a few dozen crews at most.
  claim every later in 0..@crews.size {
    every earlier in 0..later { @crews[earlier].id != @crews[later].id }
  }
  claim every crew in @crews { crew.id < @next_crew }
  // Only a repair that's in a run is held up, so none can bring a hold-up with it from waiting.
  claim every stop in @stops {
    stop.held_minutes == 0 or (stop.is_repair() and stop.slot is not none)
  }
  // A hold-up lasts for just as long as its repair stays in the run where it was given.
  claim every method except [set_hold_up] {
    lasts_for_one_run(old @stops, @stops, stop => stop.held_minutes)
  }
  // So does a not-before time, which a stop can be given only as it joins a run.
  claim every stop in @stops { stop.not_before == 0 or stop.slot is not none }
  claim every method except [move_stop, add_refill] {
    lasts_for_one_run(old @stops, @stops, stop => stop.not_before)
  }
  // Only the edits that are meant to can add, change or drop a report.
  claim every method except [
    add_stop,
    add_report,
    correct_report,
    replace_report,
    remove_report,
    forget_before,
    clear_reports,
  ] { keeps_reports(old @stops, @stops) }
  // No edit but ticking off can make a hole that's still there look repaired.
  claim every method except [set_repaired] { marks_none_repaired(old @stops, @stops) }
  // Only a change of crew, or unticking, can leave work where nobody will come for it. The page
  // makes those edits through days_off.stet and ticking.stet, which send that work back.
  claim every method except [add_crew, save_crew, set_repaired] {
    every now: Now {
      if respects_days_off(old @stops, old @crews, now) { respects_days_off(@stops, @crews, now) }
    }
  }
  // Only starting afresh lets a row be imported again.
  claim every method except [clear_reports] {
    every row in old @imported { @imported.has(row) }
  }

pub Sheet is Json

pub fn Sheet.new(city: City) -> Sheet { Sheet { city } }

fn share_a_number(first: Work, second: Work) -> Bool {
  first is :repair(a)
    and second is :repair(b)
    and a.reports.any(one => b.reports.any(other => one.number == other.number))
}

fn is_well_numbered(work: Work, next_report: Int) -> Bool {
  :repair(job) = work else return true
  for later, report in job.reports {
    if report.number >= next_report
        or job.reports[..later].any(earlier => earlier.number == report.number) {
      return false
    }
  }

  true
}

fn Sheet.position(self, id: Int) -> Size? { @stops.find_where(stop => stop.id == id) }

pub fn Sheet.stop(self, id: Int) -> Stop? {
  claim every stop in @stops { (result == stop) == (stop.id == id) }
  claim if result is some(stop) { @stops.has(stop) }

  @stops[try @position(id)]
}

pub fn Sheet.job(self, id: Int) -> Job? { @stops[try @position(id)].job() }
fn Sheet.unmade_job(self, id: Int) -> Job? { @stops[try @position(id)].unmade_job() }

pub fn Sheet.crew(self, id: Int) -> Crew? {
  claim every crew in @crews { (result == crew) == (crew.id == id) }
  claim if result is some(crew) { @crews.has(crew) }

  @crews.first_where(crew => crew.id == id)
}

fn Sheet.add_stop(edit self, work: Work) -> ignorable Int {
  proved require is_well_numbered(work, @next_report)
  proved require every stop in @stops { not share_a_number(stop.work, work) }

  @stops.push(Stop { id: @next_stop, work })
  @next_stop += 1
  @next_stop - 1
}
