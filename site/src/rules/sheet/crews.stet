// Adding, changing and removing crews.
part of sheet

pub fn Sheet.add_crew(edit self, crew: Crew) {
  @crews.push(Crew { ..crew, id: @next_crew })
  @next_crew += 1
}

// Replaces the crew that has this one's id, or adds it if none has.
pub fn Sheet.save_crew(edit self, crew: Crew) {
  at = @crews.find_where(other => other.id == crew.id) else return @add_crew(crew)
  @crews[at] = crew
}

pub fn Sheet.remove_crew(edit self, id: Int) {
  claim @crews == old @crews.filter(crew => crew.id != id)

  // No repair is left in a run that nobody will drive, and the other crews' runs stay as they were.
  claim every stop in @stops { stop.slot?.crew != id or stop.is_repaired() }
  claim every slot: Slot {
    slot.crew == id or in_run(@stops, slot) == in_run(old @stops, slot)
  }

  @crews.retain(crew => crew.id != id)
  leaving = @stops.filter(stop => stop.slot?.crew == id)
  for done, stop in leaving {
    // Only the crew's own stops move, and each is settled in its turn.
    invariant every left in @stops {
      left.slot?.crew != id
        or left.is_repaired()
        or (any i in done..leaving.size { leaving[i].id == left.id })
    }

    invariant every left in @stops {
      every gone in leaving {
        left.id != gone.id or left.slot is none or left.slot?.crew == id
      }
    }

    invariant every slot: Slot {
      slot.crew == id or in_run(@stops, slot) == in_run(old @stops, slot)
    }

    invariant keeps_reports(old @stops, @stops)

    @move_stop(stop.id, none)
  }
}
