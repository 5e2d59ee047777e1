// Everything that the dispatcher has entered.
//
// All the stops are in one list, and each says which run it's in, so a repair can't be in two runs.
// A run's order is the order of its stops in that list.
import json { Json }
import time { Date }
import ./city { City }
import ./hold_up_spec { changes_only_times_from }
import ./hours { Now, RunMinute, minutes_per_day }
import ./jobs { Job, Report }
import ./run_spec { is_estimate, stops_of }
import ./runs { Run, Visit, estimate }
import ./sheet_spec {
  all_but, closes_none, in_run, is_far_from_the_rest, is_moved, is_replaced, is_split_off,
  is_to_be_driven, is_unmade, keeps_finished, keeps_hold_ups, keeps_not_before, keeps_reports,
  keeps_reports_but, lands_before, respects_days_off, sent_back,
}
import ./stops { HeldMinutes, Slot, Stop, Work, any_time }
import ./trucks { Crew, Refill }

pub type Sheet {
  pub city: City,
  pub readonly crews: List<Crew> = [],
  pub readonly stops: List<Stop> = [],
  // Pairs of report numbers that look like duplicates, and that the dispatcher says aren't.
  pub kept_apart: List<(Int, Int)> = [],
  // Every row that an import has read, as a report numbered 0, whatever has become of it since.
  pub readonly imported: Set<Report> = Set(),
  next_stop: Int = 1,
  next_report: Int = 1,
  next_crew: Int = 1,
}
  // allow(slow-guard): A sheet holds a few thousand stops at most.
  claim every later in 0..@stops.size {
    every earlier in 0..later { @stops[earlier].id != @stops[later].id }
  }
  claim every stop in @stops { stop.id < @next_stop }
  // A number names one report, so correcting or deleting it can't touch another.
  // allow(slow-guard): A sheet holds a few thousand stops at most.
  claim every later in 0..@stops.size {
    every earlier in 0..later { not share_a_number(@stops[earlier].work, @stops[later].work) }
  }
  claim every stop in @stops { is_well_numbered(stop.work, @next_report) }
  // An id names one crew, so a repair is on one job sheet.
  // allow(slow-guard): A city has a few dozen crews at most.
  claim every later in 0..@crews.size {
    every earlier in 0..later { @crews[earlier].id != @crews[later].id }
  }
  claim every crew in @crews { crew.id < @next_crew }
  // Only a repair that's in a run is held up, so none can bring a hold-up with it from waiting.
  claim every stop in @stops {
    stop.held_minutes == 0 or (stop.is_repair() and stop.slot is not none)
  }
  // A hold-up lasts for just as long as its repair stays in the run where it was given.
  claim every method except [set_hold_up] { keeps_hold_ups(old @stops, @stops) }
  // So does a not-before time, which a stop can be given only as it joins a run.
  claim every stop in @stops { stop.not_before == 0 or stop.slot is not none }
  claim every method except [move_stop, add_refill] { keeps_not_before(old @stops, @stops) }
  // Only the edits that are meant to can add, change or drop a report.
  claim every method except [
    add_stop,
    add_report,
    correct_report,
    replace_report,
    remove_report,
    forget_before,
    clear_reports,
  ] { keeps_reports(old @stops, @stops) }
  // Only ticking off closes a report. No other edit makes a hole that's still there look repaired.
  claim every method except [set_repaired] { closes_none(old @stops, @stops) }
  // Only a change of crew, or unticking, can leave work where nobody will come for it. The page
  // makes those edits through days_off.stet, which sends that work back.
  claim every method except [add_crew, save_crew, set_repaired] {
    every now: Now {
      if respects_days_off(old @stops, old @crews, now) { respects_days_off(@stops, @crews, now) }
    }
  }
  // Only starting afresh lets a row be imported again.
  claim every method except [clear_reports] {
    every row in old @imported { @imported.has(row) }
  }

pub Sheet is Json

pub fn Sheet.new(city: City) -> Sheet { Sheet { city } }

fn share_a_number(first: Work, second: Work) -> Bool {
  first is :repair(a)
    and second is :repair(b)
    and a.reports.any(one => b.reports.any(other => one.number == other.number))
}

fn is_well_numbered(work: Work, next_report: Int) -> Bool {
  :repair(job) = work else return true
  for later, report in job.reports {
    if report.number >= next_report
        or job.reports[..later].any(earlier => earlier.number == report.number) {
      return false
    }
  }

  true
}

proof fn stays_well_numbered(a: Job, b: Job, merged: Job, next_report: Int) {
  require is_well_numbered(:repair(a), next_report) and is_well_numbered(:repair(b), next_report)
  require not share_a_number(:repair(a), :repair(b)) and merged.reports == a.reports + b.reports
  claim is_well_numbered(:repair(merged), next_report)
}

fn Sheet.position(self, id: Int) -> Size? { @stops.find_where(stop => stop.id == id) }

pub fn Sheet.stop(self, id: Int) -> Stop? {
  claim every stop in @stops { (result == stop) == (stop.id == id) }
  claim if result is some(stop) { @stops.has(stop) }

  @stops[try @position(id)]
}

pub fn Sheet.job(self, id: Int) -> Job? { @stops[try @position(id)].job() }
fn Sheet.open_job(self, id: Int) -> Job? { @stops[try @position(id)].open_job() }

pub fn Sheet.crew(self, id: Int) -> Crew? {
  claim every crew in @crews { (result == crew) == (crew.id == id) }
  claim if result is some(crew) { @crews.has(crew) }

  @crews.first_where(crew => crew.id == id)
}

pub fn Sheet.is_over(self, slot: Slot, now: Now) -> Bool {
  claim result == sheet_spec.is_over(slot, @crews, now)

  ends = @crew(slot.crew)?.shift.end() else minutes_per_day
  now.minute_of(slot.day) >= ends
}

pub fn Sheet.has_begun(self, slot: Slot, now: Now) -> Bool {
  claim result == sheet_spec.has_begun(slot, @crews, now)

  begins = @crew(slot.crew)?.shift.from else 0
  now.minute_of(slot.day) >= begins
}

pub fn Sheet.is_off(self, slot: Slot) -> Bool {
  claim result == sheet_spec.is_off(slot, @crews)

  @crews.any(crew => crew.id == slot.crew and not crew.calendar.works_on(slot.day))
}

// The crew's first working day after this one whose run isn't over.
pub fn Sheet.next_shift(self, crew: Crew, after: Date, now: Now) -> Date {
  claim after < result and crew.calendar.works_on(result)
  claim not sheet_spec.is_over(Slot { crew: crew.id, day: result }, @crews, now)
  claim every day: Date {
    if after < day < result and crew.calendar.works_on(day) {
      sheet_spec.is_over(Slot { crew: crew.id, day }, @crews, now)
    }
  }

  var next = crew.calendar.next_working_day(after)
  while @is_over(Slot { crew: crew.id, day: next }, now) {
    next = crew.calendar.next_working_day(next)
  }

  next
}

pub fn Sheet.run(self, crew: Crew, day: Date) -> Run {
  claim result.crew == crew and stops_of(result) == in_run(@stops, Slot { crew: crew.id, day })
  claim is_estimate(result, @city)

  slot = Slot { crew: crew.id, day }
  estimate(@stops.filter(stop => stop.slot == slot), crew, @city)
}

pub fn Sheet.runs_on(self, day: Date) -> List<Run> {
  claim result.size == @crews.size
  claim every i, run in result {
    run.crew == @crews[i]
      and stops_of(run) == in_run(@stops, Slot { crew: run.crew.id, day })
      and is_estimate(run, @city)
  }

  @crews.map(crew => @run(crew, day))
}

pub fn Sheet.planned_visit(self, stop: Stop) -> Visit? {
  claim if @stops.has(stop) and stop.slot is some(slot) and @crew(slot.crew) is some(crew) {
    result is some(visit) and visit.stop == stop and @run(crew, slot.day).visits.has(visit)
  }

  claim if result is some(visit) { visit.ends() > 0 }

  slot = try stop.slot
  @run(try @crew(slot.crew), slot.day).visits.first_where(visit => visit.stop.id == stop.id)
}

// The repairs that are in no run, with the earliest promise first.
pub fn Sheet.waiting(self) -> List<Stop> {
  claim is_permutation(result, @stops.filter(stop => is_unmade(stop) and stop.slot is none))
  claim every i in 1..result.size {
    result[i - 1].work is :repair(first)
      and result[i].work is :repair(next)
      and first.promised() <= next.promised()
  }

  @stops.filter(stop => stop.is_waiting()).sorted_by(stop => {
    job = stop.job() else panic("only repairs wait")
    (job.promised(), job.number())
  })
}

fn Sheet.add_stop(edit self, work: Work) -> ignorable Int {
  proved require is_well_numbered(work, @next_report)
  proved require every stop in @stops { not share_a_number(stop.work, work) }

  @stops.push(Stop { id: @next_stop, work })
  @next_stop += 1
  @next_stop - 1
}

// Gives the report the next number, and returns the id of its stop.
pub fn Sheet.add_report(edit self, report: Report) -> ignorable Int {
  spec numbered = Report { ..report, number: old @next_report }
  claim @stops == old @stops + [Stop { id: result, work: :repair(Job { reports: [numbered] }) }]

  @next_report += 1
  @add_stop(:repair(Job(Report { ..report, number: @next_report - 1 })))
}

pub fn Sheet.remember_imported(edit self, rows: [Report]) { @imported.extend(rows) }

// Replaces the job's report that has the same number. Returns true if that took it so far from the
// job's other reports that it was split off.
pub fn Sheet.correct_report(edit self, id: Int, report: Report) -> ignorable Bool {
  claim keeps_reports_but(report.number, old @stops, @stops)
  claim result
    == (old @job(id) is some(was) and is_moved(report, was) and is_far_from_the_rest(report, was))
  claim if result {
    is_split_off(old @stops, @stops, id, report)
  } else {
    is_replaced(old @stops, @stops, id, report)
  }

  // A hole that's been moved isn't left to be ticked off with others that are all somewhere else.
  claim if old @job(id) is some(was) and is_moved(report, was) {
    every stop in @stops {
      if stop.work is :repair(job) and job.reports.has(report) {
        not is_far_from_the_rest(report, job)
      }
    }
  }

  is_leaving = @job(id) is some(job) and job.is_left_by(report)
  @replace_report(id, report)
  if is_leaving { @split_off(id, report.number) }
  is_leaving
}

fn Sheet.replace_report(edit self, id: Int, report: Report) {
  claim keeps_reports_but(report.number, old @stops, @stops)
  claim is_replaced(old @stops, @stops, id, report)

  at = @position(id) else return
  var reports = (@stops[at].job() else return).reports
  index = reports.find_where(other => other.number == report.number) else return
  reports[index] = report
  @stops[at].work = :repair(Job { reports })
}

// The job goes too, if this was its only report.
pub fn Sheet.remove_report(edit self, id: Int, number: Int) {
  claim keeps_reports_but(number, old @stops, @stops)
  claim all_but(@stops, id) == all_but(old @stops, id)
  claim if @job(id) is some(job) {
    every report in job.reports { report.number != number }
  }

  claim if @stop(id) is some(now) {
    old @stop(id) is some(was) and now == Stop { ..was, work: now.work }
  }

  at = @position(id) else return
  job = @stops[at].job() else return
  reports = job.reports.filter(report => report.number != number)
  if reports.is_empty() {
    _ = @stops.remove(at)
  } else {
    @stops[at].work = :repair(Job { reports })
  }
}

// Makes two jobs one, in the place of the stop that stays. A job that has been repaired isn't
// merged, since a new report there may mean that the patch has failed.
pub fn Sheet.merge_into(edit self, stays: Int, goes: Int) {
  claim @stops.filter(stop => stop.id != stays and stop.id != goes)
    == old @stops.filter(stop => stop.id != stays and stop.id != goes)
  claim keeps_reports(old @stops, @stops)
  claim if stays != goes and old @open_job(stays) is some(a) and old @open_job(goes) is some(b) {
    @stops.sum(stop => stop.kg()) == old @stops.sum(stop => stop.kg()) - min(a.kg(), b.kg())
      and @stop(goes) is none
      and @stop(stays) is some(stop)
      and stop.slot == old @stop(stays)?.slot
      and stop.work is :repair(job)
      and job.reports == a.reports + b.reports
  } else {
    identical(self, old self)
  }

  (some(at), some(from)) = (@position(stays), @position(goes)) else return
  if at == from { return }
  (some(staying), some(going)) = (@stops[at].open_job(), @stops[from].open_job()) else return
  merged = staying.merged_with(going)
  proof stays_well_numbered(staying, going, merged, @next_report)
  @stops[at].work = :repair(merged)
  proof sheet_spec.filter_without(@stops, from, stop => stop.id != stays and stop.id != goes)
  _ = @stops.remove(from)
}

// Takes a report out of a merged job, to wait as a job of its own.
pub fn Sheet.split_off(edit self, id: Int, number: Int) {
  claim keeps_reports(old @stops, @stops)
  claim if old @job(id) is some(job) and job.reports.size > 1 {
    every report in job.reports {
      if report.number == number { is_split_off(old @stops, @stops, id, report) }
    }
  }

  at = @position(id) else return
  var reports = (@stops[at].job() else return).reports
  index = reports.find_where(report => report.number == number) else return
  if reports.size == 1 { return }
  leaving = reports.remove(index)
  @stops[at].work = :repair(Job { reports })
  @add_stop(:repair(Job(leaving)))
}

pub fn Sheet.add_refill(
  edit self,
  kind: Refill,
  slot: Slot,
  before: Int? = none,
  not_before: RunMinute = any_time,
) {
  spec refill = Stop { id: old @next_stop, work: :refill(kind), slot, not_before }
  claim if @is_off(slot) {
    identical(self, old self)
  } else {
    lands_before(in_run(old @stops, slot), in_run(@stops, slot), refill, before)
  }

  claim all_but(@stops, refill.id) == old @stops
  claim every other: Slot {
    other == slot or in_run(@stops, other) == in_run(old @stops, other)
  }

  if @is_off(slot) { return }
  id = @add_stop(:refill(kind))
  @move_stop(id, slot, before: before, not_before: not_before)
}

// A repair that's been made stays in the run that made it, and no stop joins a run on a day off.
fn Sheet.may_move(self, stop: Stop, to: Slot?) -> Bool {
  stop.slot == to or not (stop.is_repaired() or (to is some(slot) and @is_off(slot)))
}

// Puts a stop in a run, ahead of the stop `before` or else last. With no run, a repair goes back to
// wait, and a refill is dropped. `not_before` is for a stop that's new to the run.
pub fn Sheet.move_stop(
  edit self,
  id: Int,
  slot: Slot?,
  before: Int? = none,
  not_before: RunMinute = any_time,
) {
  require slot is not none or not_before == any_time
  claim keeps_reports(old @stops, @stops)
  claim all_but(@stops, id) == all_but(old @stops, id)
  claim every other: Slot {
    other == slot
      or other == old @stop(id)?.slot
      or in_run(@stops, other) == in_run(old @stops, other)
  } by {
    if other != slot and other != old @stop(id)?.slot {
      sheet_spec.run_without(old @stops, id, other)
      sheet_spec.run_without(@stops, id, other)
    }
  }

  spec is_day_off = slot is some(to) and sheet_spec.is_off(to, old @crews)
  claim if old @stop(id) is some(stop)
      and not ((stop.is_repaired() or is_day_off) and stop.slot != slot) {
    moved = Stop {
      ..stop,
      slot,
      held_minutes: if slot == stop.slot { stop.held_minutes } else { 0 },
      not_before: if slot == stop.slot { stop.not_before } else { not_before },
    }

    match slot {
      some(run) => @stop(id) == moved
        and lands_before(in_run(all_but(old @stops, id), run), in_run(@stops, run), moved, before)
      none => @stop(id) == (if stop.is_repair() { some(moved) } else { none })
    }
  } else {
    identical(self, old self)
  }

  from = @position(id) else return
  if not @may_move(@stops[from], slot) { return }
  proof sheet_spec.removes_just_one(@stops, from)
  var stop = @stops.remove(from)
  if slot is none and not stop.is_repair() { return }
  stop.move_to(slot, not_before: not_before)
  to = @stops.find_where(other => other.id == before) else @stops.size
  if slot is some(run) {
    proof sheet_spec.lands_in_run(@stops, to, stop, run, before)
  }

  @stops.insert(to, stop)
  proof sheet_spec.removes_just_one(@stops, to)
}

// Moves a stop to the end of a later run of its crew's.
pub fn Sheet.put_off(edit self, id: Int, now: Now) {
  claim all_but(@stops, id) == all_but(old @stops, id)

  // It goes to a run that the crew will drive, and passes over no such run.
  claim if old @stop(id) is some(stop)
      and not stop.is_repaired()
      and stop.slot is some(from)
      and @crew(from.crew) is not none {
    @stop(id)?.slot is some(to)
      and to.crew == from.crew
      and from.day < to.day
      and is_to_be_driven(to, @crews, now)
      and (every day: Date {
        not (from.day < day < to.day and is_to_be_driven(Slot { ..from, day }, @crews, now))
      })
  }

  slot = @stop(id)?.slot else return
  crew = @crew(slot.crew) else return
  @move_stop(id, Slot { ..slot, day: @next_shift(crew, slot.day, now) })
}

// Sends the unmade repairs among these stops back to wait, and returns how many that was. The
// refills among them are dropped.
pub fn Sheet.take_out(edit self, leaving: [Stop]) -> Int {
  claim result == old @stops.count(stop => is_unmade(stop) and leaving.has(stop))
  claim keeps_reports(old @stops, @stops) and keeps_finished(old @stops, @stops)
  claim every stop in old @stops {
    if is_unmade(stop) and leaving.has(stop) { @stops.has(sent_back(stop)) }
  }

  claim every stop in @stops {
    stop.slot is none or stop.is_repaired() or not leaving.has(stop)
  }

  claim every stop in @stops { stop.slot is none or old @stops.has(stop) }

  claim every slot: Slot {
    in_run(@stops, slot)
      == in_run(old @stops, slot).filter(stop => stop.is_repaired() or not leaving.has(stop))
  } by {
    sheet_spec.run_taken_out(old @stops, leaving, slot)
  }

  count = @stops.count(stop => stop.is_open() and leaving.has(stop))
  @stops.retain(stop => stop.is_repair() or stop.is_repaired() or not leaving.has(stop))
  for edit stop in @stops {
    if stop.is_open() and leaving.has(stop) { stop.move_to(none) }
  }

  prove @stops == sheet_spec.taken_out(old @stops, leaving)
  count
}

pub fn Sheet.set_waits_for_lane(edit self, id: Int, waits: Bool) {
  claim @stops == old @stops.map(stop => if stop.id == id {
    Stop { ..stop, waits_for_lane: waits }
  } else {
    stop
  })

  claim all_but(@stops, id) == all_but(old @stops, id)

  at = @position(id) else return
  @stops[at].waits_for_lane = waits
}

// Only an unmade repair that's in a run can be held up.
pub fn Sheet.set_hold_up(edit self, id: Int, minutes: HeldMinutes) {
  claim identical(self, Sheet { ..old self, stops: @stops })
  claim @stops
    == old @stops.map(stop => if stop.id == id and is_unmade(stop) and stop.slot is not none {
      Stop { ..stop, held_minutes: minutes }
    } else {
      stop
    })

  // No repair's asphalt or date changes, nor this one's start, nor the times of an earlier stop or
  // of another run.
  claim every crew in @crews {
    every day: Date {
      if (old self).run(crew, day) returns was {
        if @run(crew, day) returns now {
          changes_only_times_from(id, was, now, was.visits.size)
            and (old @stop(id)?.slot == Slot { crew: crew.id, day } or now.returns == was.returns)
        }
      }
    }
  } by {
    if (old self).run(crew, day) returns was {
      if @run(crew, day) returns now {
        hold_up_spec.spares_what_came_first(id, was, now, @city, was.visits.size)
      }
    }
  }

  at = @position(id) else return
  if @stops[at].can_be_held_up() { @stops[at].held_minutes = minutes }
}

pub fn Sheet.set_repaired(edit self, id: Int, day: Date?) {
  claim @stops == old @stops.map(stop => if stop.id == id and stop.is_repair() {
    Stop { ..stop, repaired_on: day }
  } else {
    stop
  })

  at = @position(id) else return
  if @stops[at].is_repair() { @stops[at].repaired_on = day }
}

pub fn Sheet.set_refill(edit self, id: Int, kind: Refill) {
  at = @position(id) else return
  if not @stops[at].is_repair() { @stops[at].work = :refill(kind) }
}

pub fn Sheet.add_crew(edit self, crew: Crew) {
  @crews.push(Crew { ..crew, id: @next_crew })
  @next_crew += 1
}

// Replaces the crew that has this one's id, or adds it if none has.
pub fn Sheet.save_crew(edit self, crew: Crew) {
  at = @crews.find_where(other => other.id == crew.id) else return @add_crew(crew)
  @crews[at] = crew
}

pub fn Sheet.remove_crew(edit self, id: Int) {
  claim @crews == old @crews.filter(crew => crew.id != id)

  // No repair is left in a run that nobody will drive, and the other crews' runs stay as they were.
  claim every stop in @stops { stop.slot?.crew != id or stop.is_repaired() }
  claim every slot: Slot {
    slot.crew == id or in_run(@stops, slot) == in_run(old @stops, slot)
  }

  @crews.retain(crew => crew.id != id)
  leaving = @stops.filter(stop => stop.slot?.crew == id)
  for done, stop in leaving {
    // Only the crew's own stops move, and each is settled in its turn.
    invariant every left in @stops {
      left.slot?.crew != id
        or left.is_repaired()
        or (any i in done..leaving.size { leaving[i].id == left.id })
    }

    invariant every left in @stops {
      every gone in leaving {
        left.id != gone.id or left.slot is none or left.slot?.crew == id
      }
    }

    invariant every slot: Slot {
      slot.crew == id or in_run(@stops, slot) == in_run(old @stops, slot)
    }

    invariant keeps_reports(old @stops, @stops)

    @move_stop(stop.id, none)
  }
}

// Drops the finished runs of earlier days, and returns how many repairs that was.
pub fn Sheet.forget_before(edit self, day: Date) -> Int {
  claim @stops.filter(is_unmade) == old @stops.filter(is_unmade)
  claim every slot: Slot {
    slot.day < day or in_run(@stops, slot) == in_run(old @stops, slot)
  }

  // A repair's times come from the stops ahead of it, so one that's unmade keeps its whole run.
  claim every stop in old @stops {
    if is_unmade(stop) and stop.slot is some(slot) {
      in_run(@stops, slot) == in_run(old @stops, slot)
    }
  }

  claim every stop in @stops {
    old @stops.has(stop)
      and (is_unmade(stop)
        or (stop.slot is some(slot)
          and (slot.day >= day
            or (any other in old @stops { is_unmade(other) and other.slot == slot }))))
  }

  repairs = @stops.count(stop => stop.is_repair())
  unsettled = @stops.filter(stop => stop.is_open()).filter_map(stop => stop.slot)
  @stops.retain(stop => is_needed(stop, day, unsettled))
  proof sheet_spec.filter_within(old @stops, stop => is_needed(stop, day, unsettled), is_unmade)
  prove every run: Slot {
    if run.day >= day or unsettled.has(run) { in_run(@stops, run) == in_run(old @stops, run) }
  } by {
    sheet_spec.filter_within(
      old @stops,
      stop => is_needed(stop, day, unsettled),
      stop => stop.slot == run,
    )
  }

  repairs - @stops.count(stop => stop.is_repair())
}

fn is_needed(stop: Stop, day: Date, unsettled: [Slot]) -> Bool {
  stop.is_open() or (stop.slot is some(slot) and (slot.day >= day or unsettled.has(slot)))
}

pub fn Sheet.clear_reports(edit self) {
  claim @stops.is_empty() and @imported.is_empty()

  @stops.clear()
  @kept_apart.clear()
  @imported.clear()
  @next_report = 1
}
