// What the planner has to leave alone in a shift that's under way. None of this is built into the
// page.
import time { Date }
import ./city { City }
import ./hours { Now, minutes_per_day }
import ./run_spec { driving, truck_before }
import ./runs { Run }
import ./sheet { Sheet }

// When the crew has to set out for its stop `i`, to arrive when the plan says that it does.
spec fn sets_out(run: Run, i: Int, city: City) -> Int {
  visit = run.visits.get(i) else return run.returns
  from = truck_before(run.visits, i, run.crew, city).corner
  visit.arrival.time - driving(from, visit.arrival.corner, city)
}

// Each stop that the crew sets out for before this minute has the same place and times in `other`.
spec fn keeps_past(run: Run, other: Run, minute: Int, city: City) -> Bool {
  every i in 0..run.visits.size {
    if sets_out(run, i, city) < minute {
      i < other.visits.size
        and other.visits[i].stop.work == run.visits[i].stop.work
        and sets_out(other, i, city) == sets_out(run, i, city)
        and other.visits[i].starts == run.visits[i].starts
        and other.visits[i].ends() == run.visits[i].ends()
    }
  }
}

// No stop that the crew has set out for is moved, and it has set out for no new one.
pub spec fn has_same_past(was: Run, now: Run, minute: Int, city: City) -> Bool {
  keeps_past(was, now, minute, city) and keeps_past(now, was, minute, city)
}

// Up to now, each crew's day is just what it was.
pub spec fn spares_the_past(before: Sheet, after: Sheet, day: Date, now: Now) -> Bool {
  minute = (now.day.day_number() - day.day_number()) * minutes_per_day + now.minute
  every crew in before.crews {
    if before.run(crew, day) returns was {
      if after.run(crew, day) returns filled { has_same_past(was, filled, minute, before.city) }
    }
  }
}
