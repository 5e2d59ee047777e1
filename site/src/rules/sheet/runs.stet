// Reading the runs and the waiting list, and changing a stop where it is.
part of sheet

pub fn Sheet.run(self, crew: Crew, day: Date) -> Run {
  claim result.crew == crew and stops_of(result) == in_run(@stops, Slot { crew: crew.id, day })
  claim is_estimate(result, @city)

  slot = Slot { crew: crew.id, day }
  estimate(@stops.filter(stop => stop.slot == slot), crew, @city)
}

pub fn Sheet.runs_on(self, day: Date) -> List<Run> {
  claim result.size == @crews.size
  claim every i, run in result {
    run.crew == @crews[i]
      and stops_of(run) == in_run(@stops, Slot { crew: run.crew.id, day })
      and is_estimate(run, @city)
  }

  @crews.map(crew => @run(crew, day))
}

pub fn Sheet.planned_visit(self, stop: Stop) -> Visit? {
  claim if @stops.has(stop) and stop.slot is some(slot) and @crew(slot.crew) is some(crew) {
    result is some(visit) and visit.stop == stop and @run(crew, slot.day).visits.has(visit)
  }

  claim if result is some(visit) { visit.ends() > 0 }

  slot = try stop.slot
  @run(try @crew(slot.crew), slot.day).visits.first_where(visit => visit.stop.id == stop.id)
}

// The repairs that are in no run, with the earliest promise first.
pub fn Sheet.waiting(self) -> List<Stop> {
  claim is_permutation(result, @stops.filter(stop => is_unmade(stop) and stop.slot is none))
  claim every i in 1..result.size {
    result[i - 1].work is :repair(first)
      and result[i].work is :repair(next)
      and first.promised() <= next.promised()
  }

  @stops.filter(stop => stop.is_waiting()).sorted_by(stop => {
    job = stop.job() else panic("only repairs wait")
    (job.promised(), job.number())
  })
}

pub fn Sheet.set_waits_for_lane(edit self, id: Int, waits: Bool) {
  claim @stops == old @stops.map(stop => if stop.id == id {
    Stop { ..stop, waits_for_lane: waits }
  } else {
    stop
  })

  claim all_but(@stops, id) == all_but(old @stops, id)

  at = @position(id) else return
  @stops[at].waits_for_lane = waits
}

// Only an unmade repair that's in a run can be held up.
pub fn Sheet.set_hold_up(edit self, id: Int, minutes: HeldMinutes) {
  claim identical(self, Sheet { ..old self, stops: @stops })
  claim @stops
    == old @stops.map(stop => if stop.id == id and is_unmade(stop) and stop.slot is not none {
      Stop { ..stop, held_minutes: minutes }
    } else {
      stop
    })

  // No repair's asphalt or date changes, nor this one's start, nor the times of an earlier stop or
  // of another run.
  claim every crew in @crews {
    every day: Date {
      if (old self).run(crew, day) returns before {
        if @run(crew, day) returns after {
          changes_only_times_from(id, before, after, before.visits.size)
            and (old @stop(id)?.slot == Slot { crew: crew.id, day }
              or after.returns == before.returns)
        }
      }
    }
  } by {
    if (old self).run(crew, day) returns before {
      if @run(crew, day) returns after {
        hold_up_spec.spares_what_came_first(id, before, after, @city, before.visits.size)
      }
    }
  }

  at = @position(id) else return
  if @stops[at].can_be_held_up() { @stops[at].held_minutes = minutes }
}

pub fn Sheet.set_repaired(edit self, id: Int, day: Date?) {
  claim @stops == old @stops.map(stop => if stop.id == id and stop.is_repair() {
    Stop { ..stop, repaired_on: day }
  } else {
    stop
  })

  at = @position(id) else return
  if @stops[at].is_repair() { @stops[at].repaired_on = day }
}

pub fn Sheet.set_refill(edit self, id: Int, kind: Refill) {
  at = @position(id) else return
  if not @stops[at].is_repair() { @stops[at].work = :refill(kind) }
}
