// When a lane may be closed for a repair.
import json { Json }
import ./grid { Road }
import ./hours { Hours, is_in, minutes_per_day, next_time }
import ./jobs { Job }

// The road has to stay open in these hours. It may have several such rules.
pub data KeepOpen is Json { road: Road, hours: Hours, reason: Text = "" }

// Reports of one hole at a corner may name different roads. Each of them counts, so that merging
// can't hide a rule.
pub fn KeepOpen.applies_to(self, job: Job) -> Bool {
  job.reports.any(report => report.place.road() == @road)
}

// Whether any minute of the work falls in hours when one of the job's roads must stay open.
pub spec fn blocks_a_lane(rules: [KeepOpen], job: Job, starts: Int, ends: Int) -> Bool {
  any rule in rules {
    (any report in job.reports { report.place.road() == rule.road })
      and (any minute in starts..ends { is_in(minute, rule.hours) })
  }
}

pub fn broken_rule(rules: [KeepOpen], job: Job, starts: Int, ends: Int) -> KeepOpen? {
  claim (result is not none) == blocks_a_lane(rules, job, starts, ends)
  claim if result is some(rule) { rules.has(rule) and blocks_a_lane([rule], job, starts, ends) }

  rules.first_where(rule => rule.applies_to(job) and rule.hours.overlaps(starts, ends))
}

// The first time that the repair fits, for a crew that's willing to wait. It's none if the road is
// never free for long enough. A hold-up comes once the lane is closed, so it isn't waited for.
pub fn first_clear_start(rules: [KeepOpen], job: Job, arrives: Int) -> Int? {
  claim (result is none) == is_never_clear(rules, job, arrives)
  claim if result is some(starts) { is_first_clear(rules, job, arrives, starts) }

  // A wait can only end as the hours of one of the job's roads do.
  var times =
    rules.filter(rule => rule.applies_to(job)).map(rule => next_time(rule.hours.to, arrives))
  times.push(arrives)
  minutes = job.minutes()
  clear = times.filter(starts => broken_rule(rules, job, starts, starts + minutes) is none)

  // Wherever a repair could start, one of the times that were tried is as early.
  prove every starts in times { starts < arrives + minutes_per_day }
  prove every starts in times { clear.has(starts) == is_clear(rules, job, starts) }
  prove every starts in arrives..arrives + minutes_per_day {
    if is_clear(rules, job, starts) {
      any tried in clear { tried <= starts }
    }
  } by {
    clears_as_hours_end(rules, job, arrives, starts)
  }

  clear.min()
}

pub spec fn is_clear(rules: [KeepOpen], job: Job, starts: Int) -> Bool {
  not blocks_a_lane(rules, job, starts, starts + job.minutes())
}

pub spec fn is_first_clear(rules: [KeepOpen], job: Job, arrives: Int, starts: Int) -> Bool {
  starts >= arrives
    and is_clear(rules, job, starts)
    and (every earlier in arrives..starts { not is_clear(rules, job, earlier) })
}

// The hours are the same every day, so one day's starts are all that there are.
pub spec fn is_never_clear(rules: [KeepOpen], job: Job, arrives: Int) -> Bool {
  every starts in arrives..arrives + minutes_per_day { not is_clear(rules, job, starts) }
}

// Going back from a clear start, the starts stay clear until the crew arrives or some hours end.
proof fn clears_as_hours_end(rules: [KeepOpen], job: Job, arrives: Int, starts: Int) {
  require arrives <= starts < arrives + minutes_per_day and is_clear(rules, job, starts)
  claim is_clear(rules, job, arrives)
    or (any rule in rules {
      time = arrives + (rule.hours.to - arrives).floor_mod(minutes_per_day)
      rule.applies_to(job) and time <= starts and is_clear(rules, job, time)
    })

  decreases starts - arrives

  if starts > arrives {
    if is_clear(rules, job, starts - 1) {
      clears_as_hours_end(rules, job, arrives, starts - 1)
    } else {
      prove any rule in rules {
        rule.applies_to(job)
          and starts == arrives + (rule.hours.to - arrives).floor_mod(minutes_per_day)
      }
    }
  }
}
