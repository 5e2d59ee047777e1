// Putting stops into runs, and taking them out again.
part of sheet

pub fn Sheet.add_refill(
  edit self,
  kind: Refill,
  slot: Slot,
  ahead_of: Int? = none,
  not_before: RunMinute = any_time,
) {
  spec refill = Stop { id: old @next_stop, work: :refill(kind), slot, not_before }
  claim if @is_off(slot) {
    identical(self, old self)
  } else {
    lands_ahead_of(in_run(old @stops, slot), in_run(@stops, slot), refill, ahead_of)
  }

  claim all_but(@stops, refill.id) == old @stops
  claim every other: Slot {
    other == slot or in_run(@stops, other) == in_run(old @stops, other)
  }

  if @is_off(slot) { return }
  id = @add_stop(:refill(kind))
  @move_stop(id, slot, ahead_of: ahead_of, not_before: not_before)
}

// A repair that's been made stays in the run that made it, and no stop joins a run on a day off.
fn Sheet.may_move(self, stop: Stop, to: Slot?) -> Bool {
  stop.slot == to or not (stop.is_repaired() or (to is some(slot) and @is_off(slot)))
}

// Puts a stop in a run, ahead of the stop with that id or else last. With no run, a repair goes
// back to wait, and a refill is dropped. `not_before` is for a stop that's new to the run.
pub fn Sheet.move_stop(
  edit self,
  id: Int,
  slot: Slot?,
  ahead_of: Int? = none,
  not_before: RunMinute = any_time,
) {
  require slot is not none or not_before == any_time
  claim keeps_reports(old @stops, @stops)
  claim all_but(@stops, id) == all_but(old @stops, id)
  claim every other: Slot {
    other == slot
      or other == old @stop(id)?.slot
      or in_run(@stops, other) == in_run(old @stops, other)
  } by {
    if other != slot and other != old @stop(id)?.slot {
      sheet_spec.run_without(old @stops, id, other)
      sheet_spec.run_without(@stops, id, other)
    }
  }

  spec is_day_off = slot is some(to) and sheet_spec.is_off(to, old @crews)
  claim if old @stop(id) is some(stop)
      and not ((stop.is_repaired() or is_day_off) and stop.slot != slot) {
    moved = Stop {
      ..stop,
      slot,
      held_minutes: if slot == stop.slot { stop.held_minutes } else { 0 },
      not_before: if slot == stop.slot { stop.not_before } else { not_before },
    }

    match slot {
      some(run) => @stop(id) == moved
        and lands_ahead_of(
          in_run(all_but(old @stops, id), run),
          in_run(@stops, run),
          moved,
          ahead_of,
        )
      none => @stop(id) == (if stop.is_repair() { some(moved) } else { none })
    }
  } else {
    identical(self, old self)
  }

  from = @position(id) else return
  if not @may_move(@stops[from], slot) { return }
  proof sheet_spec.removes_just_one(@stops, from)
  var stop = @stops.remove(from)
  if slot is none and not stop.is_repair() { return }
  stop.move_to(slot, not_before: not_before)
  to = @stops.find_where(other => other.id == ahead_of) else @stops.size
  if slot is some(run) {
    proof sheet_spec.lands_in_run(@stops, to, stop, run, ahead_of)
  }

  @stops.insert(to, stop)
  proof sheet_spec.removes_just_one(@stops, to)
}

// Moves a stop to the end of a later run of its crew's.
pub fn Sheet.put_off(edit self, id: Int, now: Now) {
  claim all_but(@stops, id) == all_but(old @stops, id)

  // It goes to a run that the crew will drive, and passes over no such run.
  claim if old @stop(id) is some(stop)
      and not stop.is_repaired()
      and stop.slot is some(from)
      and @crew(from.crew) is not none {
    @stop(id)?.slot is some(to)
      and to.crew == from.crew
      and from.day < to.day
      and is_to_be_driven(to, @crews, now)
      and (every day: Date {
        not (from.day < day < to.day and is_to_be_driven(Slot { ..from, day }, @crews, now))
      })
  }

  slot = @stop(id)?.slot else return
  crew = @crew(slot.crew) else return
  @move_stop(id, Slot { ..slot, day: @next_shift(crew, slot.day, now) })
}

// Sends the unmade repairs among the stops that are leaving back to wait, and returns how many that
// was. The refills among them are dropped.
pub fn Sheet.take_out(edit self, is_leaving: pure fn(Stop) -> Bool) -> Int {
  claim result == old @stops.count(stop => is_unmade(stop) and is_leaving(stop))
  claim keeps_reports(old @stops, @stops) and keeps_repaired(old @stops, @stops)
  claim every stop in old @stops {
    if is_unmade(stop) and is_leaving(stop) { @stops.has(sent_back(stop)) }
  }

  claim every stop in @stops {
    stop.slot is none or stop.is_repaired() or not is_leaving(stop)
  }

  claim every stop in @stops { stop.slot is none or old @stops.has(stop) }

  claim every slot: Slot {
    in_run(@stops, slot)
      == in_run(old @stops, slot).filter(stop => stop.is_repaired() or not is_leaving(stop))
  } by {
    sheet_spec.run_taken_out(old @stops, is_leaving, slot)
  }

  count = @stops.count(stop => stop.is_unmade() and is_leaving(stop))
  @stops.retain(stop => stop.is_repair() or stop.is_repaired() or not is_leaving(stop))
  for edit stop in @stops {
    if stop.is_unmade() and is_leaving(stop) { stop.move_to(none) }
  }

  prove @stops == sheet_spec.taken_out(old @stops, is_leaving)
  count
}
