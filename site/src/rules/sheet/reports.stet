// Adding, correcting and deleting reports, and merging and splitting their jobs.
part of sheet

// Gives the report the next number, and returns the id of its stop.
pub fn Sheet.add_report(edit self, report: Report) -> ignorable Int {
  spec numbered = Report { ..report, number: old @next_report }
  claim @stops == old @stops + [Stop { id: result, work: :repair(Job { reports: [numbered] }) }]

  @next_report += 1
  @add_stop(:repair(Job(Report { ..report, number: @next_report - 1 })))
}

pub fn Sheet.remember_imported(edit self, rows: [Report]) { @imported.extend(rows) }

// Replaces the job's report that has the same number. Returns true if that took it so far from the
// job's other reports that it was split off.
pub fn Sheet.correct_report(edit self, id: Int, report: Report) -> ignorable Bool {
  claim keeps_reports_but(report.number, old @stops, @stops)
  claim result
    == (old @job(id) is some(before)
      and is_moved(report, before)
      and is_far_from_the_rest(report, before))
  claim if result {
    is_split_off(old @stops, @stops, id, report)
  } else {
    is_replaced(old @stops, @stops, id, report)
  }

  // A hole that's been moved isn't left to be ticked off with others that are all somewhere else.
  claim if old @job(id) is some(before) and is_moved(report, before) {
    every stop in @stops {
      if stop.work is :repair(job) and job.reports.has(report) {
        not is_far_from_the_rest(report, job)
      }
    }
  }

  is_leaving = @job(id) is some(job) and job.is_left_by(report)
  @replace_report(id, report)
  if is_leaving { @split_off(id, report.number) }
  is_leaving
}

fn Sheet.replace_report(edit self, id: Int, report: Report) {
  claim keeps_reports_but(report.number, old @stops, @stops)
  claim is_replaced(old @stops, @stops, id, report)

  at = @position(id) else return
  var reports = (@stops[at].job() else return).reports
  index = reports.find_where(other => other.number == report.number) else return
  reports[index] = report
  @stops[at].work = :repair(Job { reports })
}

// The job goes too, if this was its only report.
pub fn Sheet.remove_report(edit self, id: Int, number: Int) {
  claim keeps_reports_but(number, old @stops, @stops)
  claim all_but(@stops, id) == all_but(old @stops, id)
  claim if @job(id) is some(job) {
    every report in job.reports { report.number != number }
  }

  claim if @stop(id) is some(after) {
    old @stop(id) is some(before) and after == Stop { ..before, work: after.work }
  }

  at = @position(id) else return
  job = @stops[at].job() else return
  reports = job.reports.filter(report => report.number != number)
  if reports.is_empty() {
    _ = @stops.remove(at)
  } else {
    @stops[at].work = :repair(Job { reports })
  }
}

// Makes two jobs one, in the place of the stop that stays. A job that has been repaired isn't
// merged, since a new report there may mean that the patch has failed.
pub fn Sheet.merge_into(edit self, stays: Int, goes: Int) {
  claim @stops.filter(stop => stop.id != stays and stop.id != goes)
    == old @stops.filter(stop => stop.id != stays and stop.id != goes)
  claim keeps_reports(old @stops, @stops)
  claim if stays != goes
      and old @unmade_job(stays) is some(a)
      and old @unmade_job(goes) is some(b) {
    @stops.sum(stop => stop.kg()) == old @stops.sum(stop => stop.kg()) - min(a.kg(), b.kg())
      and @stop(goes) is none
      and @stop(stays) is some(stop)
      and stop.slot == old @stop(stays)?.slot
      and stop.work is :repair(job)
      and job.reports == a.reports + b.reports
  } else {
    identical(self, old self)
  }

  (some(at), some(from)) = (@position(stays), @position(goes)) else return
  if at == from { return }
  (some(staying), some(going)) = (@stops[at].unmade_job(), @stops[from].unmade_job()) else return
  merged = staying.merged_with(going)
  proof stays_well_numbered(staying, going, merged, @next_report)
  @stops[at].work = :repair(merged)
  proof sheet_spec.filter_without(@stops, from, stop => stop.id != stays and stop.id != goes)
  _ = @stops.remove(from)
}

proof fn stays_well_numbered(a: Job, b: Job, merged: Job, next_report: Int) {
  require is_well_numbered(:repair(a), next_report) and is_well_numbered(:repair(b), next_report)
  require not share_a_number(:repair(a), :repair(b)) and merged.reports == a.reports + b.reports
  claim is_well_numbered(:repair(merged), next_report)
}

// Takes a report out of a merged job, to wait as a job of its own.
pub fn Sheet.split_off(edit self, id: Int, number: Int) {
  claim keeps_reports(old @stops, @stops)
  claim if old @job(id) is some(job) and job.reports.size > 1 {
    every report in job.reports {
      if report.number == number { is_split_off(old @stops, @stops, id, report) }
    }
  }

  at = @position(id) else return
  var reports = (@stops[at].job() else return).reports
  index = reports.find_where(report => report.number == number) else return
  if reports.size == 1 { return }
  leaving = reports.remove(index)
  @stops[at].work = :repair(Job { reports })
  @add_stop(:repair(Job(leaving)))
}
