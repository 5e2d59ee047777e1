// When a lane may be closed for a repair.
import json { Json }
import ./grid { Road }
import ./hours { Hours, next_time }
import ./jobs { Job }

// The road has to stay open in these hours. It may have several such rules.
pub data KeepOpen is Json { road: Road, hours: Hours, reason: Text = "" }

// Reports of one hole at a corner may name different roads. Each of them counts, so that merging
// can't hide a rule.
pub fn KeepOpen.applies_to(self, job: Job) -> Bool {
  job.reports.any(report => report.place.road() == @road)
}

// Whether any minute of the work falls in hours when one of the job's roads must stay open.
pub spec fn blocks_a_lane(rules: [KeepOpen], job: Job, starts: Int, ends: Int) -> Bool {
  any rule in rules {
    (any report in job.reports { report.place.road() == rule.road })
      and (any minute in starts..ends { rule.hours.covers(minute) })
  }
}

pub fn broken_rule(rules: [KeepOpen], job: Job, starts: Int, ends: Int) -> KeepOpen? {
  claim (result is not none) == blocks_a_lane(rules, job, starts, ends)

  rules.first_where(rule => rule.applies_to(job) and rule.hours.overlaps(starts, ends))
}

// The first time that the whole repair fits, for a crew that's willing to wait. It's none if the
// road is never free for long enough.
pub fn first_clear_start(rules: [KeepOpen], job: Job, arrives: Int) -> Int? {
  claim if result is some(starts) { starts >= arrives }

  // A wait can only end as some rule's hours do.
  var times = rules.map(rule => next_time(rule.hours.to, arrives))
  times.push(arrives)
  minutes = job.minutes()
  times.filter(starts => broken_rule(rules, job, starts, starts + minutes) is none).min()
}
