// What the planner has to leave alone in a shift that's under way. None of this is built into the
// page.
import time { Date }
import ./city { City }
import ./hours { Now }
import ./planner_spec { changes_one_run }
import ./run_spec { driving, has_same_work, is_estimate, stops_of, truck_before }
import ./runs { Run }
import ./sheet { Sheet }
import ./sheet_spec { in_run, inserted, minute_of }
import ./stops { Slot, Stop }

// When the crew has to set out for its stop `i`, to arrive when the plan says that it does.
spec fn sets_out(run: Run, i: Int, city: City) -> Int {
  visit = run.visits.get(i) else return run.returns
  from = truck_before(run.visits, i, run.crew, city).corner
  visit.arrival.time - driving(from, visit.arrival.corner, city)
}

// Each stop that the crew sets out for before this minute has the same place and times in `other`.
spec fn keeps_past(run: Run, other: Run, minute: Int, city: City) -> Bool {
  every i in 0..run.visits.size {
    if sets_out(run, i, city) < minute {
      i < other.visits.size
        and other.visits[i].stop.work == run.visits[i].stop.work
        and sets_out(other, i, city) == sets_out(run, i, city)
        and other.visits[i].starts == run.visits[i].starts
        and other.visits[i].ends() == run.visits[i].ends()
    }
  }
}

// No stop that the crew has set out for is moved, and it has set out for no new one.
pub spec fn has_same_past(before: Run, after: Run, minute: Int, city: City) -> Bool {
  opaque

  keeps_past(before, after, minute, city) and keeps_past(after, before, minute, city)
}

// Up to now, each crew's day is just what it was.
pub spec fn spares_the_past(before: Sheet, after: Sheet, day: Date, now: Now) -> Bool {
  minute = minute_of(day, now)
  every crew in before.crews {
    if before.run(crew, day) returns unfilled {
      if after.run(crew, day) returns filled {
        has_same_past(unfilled, filled, minute, before.city)
      }
    }
  }
}

pub proof fn pasts_add_up(first: Run, second: Run, third: Run, minute: Int, city: City) {
  require has_same_past(first, second, minute, city) and has_same_past(second, third, minute, city)
  claim has_same_past(first, third, minute, city)
}

// A crew sets out when its visits say, in their order, and never before its shift.
proof fn sets_out_in_order(run: Run, count: Int, city: City) {
  require is_estimate(run, city) and 0 <= count <= run.visits.size
  claim every i in 0..count {
    sets_out(run, i, city) == run.visits[i].sets_out()
      and run.crew.shift.from <= run.visits[i].sets_out() <= run.visits[i].ends()
  }

  claim every later in 0..count {
    every i in 0..later { run.visits[i].sets_out() <= run.visits[later].sets_out() }
  }

  if count > 0 { sets_out_in_order(run, count - 1, city) }
}

proof fn has_no_past_yet(before: Run, after: Run, minute: Int, city: City) {
  require is_estimate(before, city) and is_estimate(after, city) and before.crew == after.crew
  require minute <= before.crew.shift.from
  claim has_same_past(before, after, minute, city)

  sets_out_in_order(before, before.visits.size, city)
  sets_out_in_order(after, after.visits.size, city)
}

proof fn same_work_has_same_past(before: Run, after: Run, minute: Int, city: City) {
  require is_estimate(before, city) and is_estimate(after, city) and before.crew == after.crew
  require has_same_work(stops_of(before), stops_of(after))
  claim has_same_past(before, after, minute, city)

  run_spec.same_work_goes_alike(before, after, city, before.visits.size)
  sets_out_in_order(before, before.visits.size, city)
  sets_out_in_order(after, after.visits.size, city)
}

// The stops ahead of a new one are timed as they were. It and the rest are all from its time on.
pub proof fn insertion_keeps_past(before: Run, after: Run, index: Int, stop: Stop, city: City) {
  require is_estimate(before, city) and is_estimate(after, city) and before.crew == after.crew
  require 0 <= index <= before.visits.size
    and stops_of(after) == inserted(stops_of(before), index, stop)
  require every i in index..before.visits.size { before.visits[i].sets_out() >= stop.not_before }
  claim has_same_past(before, after, stop.not_before, city)

  run_spec.same_work_goes_alike(before, after, city, index)
  sets_out_in_order(before, before.visits.size, city)
  sets_out_in_order(after, after.visits.size, city)
  prove after.visits[index].stop == stop
}

// What was checked on one crew's plan holds for the sheet that takes it on.
pub proof fn spared_as_checked(
  before: Sheet,
  after: Sheet,
  known: Run,
  checked: Run,
  day: Date,
  now: Now,
) {
  spec slot = Slot { crew: known.crew.id, day }
  spec minute = minute_of(day, now)

  require changes_one_run(before, after, slot)
    and before.crews.has(known.crew)
    and checked.crew == known.crew
  require is_estimate(known, before.city) and stops_of(known) == in_run(before.stops, slot)
  require is_estimate(checked, before.city)
    and has_same_work(in_run(after.stops, slot), stops_of(checked))
  require minute <= known.crew.shift.from or has_same_past(known, checked, minute, before.city)

  claim spares_the_past(before, after, day, now)

  prove every crew in before.crews {
    if before.run(crew, day) returns unfilled {
      if after.run(crew, day) returns filled {
        has_same_past(unfilled, filled, minute, before.city)
      }
    }
  } by {
    if before.run(crew, day) returns unfilled {
      if after.run(crew, day) returns filled {
        if crew != known.crew {
          // The other crews' runs haven't changed.
          same_work_has_same_past(unfilled, filled, minute, before.city)
        } else if minute <= crew.shift.from {
          has_no_past_yet(unfilled, filled, minute, before.city)
        } else {
          // The plan's two runs have the same work as the sheet's, before and after.
          same_work_has_same_past(unfilled, known, minute, before.city)
          same_work_has_same_past(checked, filled, minute, before.city)
          pasts_add_up(unfilled, known, checked, minute, before.city)

          // So the past is handed on from the first of the four to the last.
          pasts_add_up(unfilled, checked, filled, minute, before.city)
        }
      }
    }
  }
}

pub proof fn spares_add_up(first: Sheet, second: Sheet, third: Sheet, day: Date, now: Now) {
  require second.crews == first.crews and second.city == first.city
  require every crew in second.crews { second.run(crew, day) returns _ }
  require spares_the_past(first, second, day, now) and spares_the_past(second, third, day, now)
  claim spares_the_past(first, third, day, now)
}
