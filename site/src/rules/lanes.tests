import ./fixtures { report }
import ./hours { MinuteOfDay }

fn alder_street(from: MinuteOfDay, to: MinuteOfDay) -> KeepOpen {
  KeepOpen { road: :street(1), hours: Hours { from, to } }
}

test "a rule covers its own road, and not the one that crosses it" {
  rules = [alder_street(420, 540)]
  expect broken_rule(rules, Job(report(1, along: :street)), 430, 472) == rules[0]
  expect broken_rule(rules, Job(report(1, along: :avenue)), 430, 472) is none
  expect broken_rule(rules, Job(report(1, at: "B1")), 430, 472) is none
}

test "a merged job answers to the roads of all its reports" {
  job = Job(report(1, along: :avenue)).merged_with(Job(report(2, along: :street)))
  expect broken_rule([alder_street(420, 540)], job, 430, 472) is not none
}

test "a crew waits past a gap that's too short for the repair" {
  job = Job(report(1))
  expect first_clear_start([alder_street(420, 540), alder_street(581, 600)], job, 400) == 600
  expect first_clear_start([alder_street(420, 540), alder_street(582, 600)], job, 400) == 540
  expect first_clear_start([alder_street(0, 0)], job, 400) is none
}

test "the wait is the shortest there is" (first: Hours, second: Hours, arrives: MinuteOfDay) {
  rules = [first, second].map(hours => alder_street(hours.from, hours.to))
  var expected: Int? = none, free_for = 0
  for minute in arrives..arrives + 3000 {
    free_for = if first.covers(minute) or second.covers(minute) { 0 } else { free_for + 1 }
    if free_for == 42 and expected is none { expected = minute - 41 }
  }

  expect first_clear_start(rules, Job(report(1)), arrives) == expected
}
