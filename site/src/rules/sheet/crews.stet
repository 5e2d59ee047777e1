// Adding, changing and removing crews.
part of sheet

pub fn Sheet.add_crew(edit self, crew: Crew) {
  @crews.push(Crew { ..crew, id: @next_crew })
  @next_crew += 1
}

// Replaces the crew that has this one's id, or adds it if none has.
pub fn Sheet.save_crew(edit self, crew: Crew) {
  at = @crews.find_where(other => other.id == crew.id) else return @add_crew(crew)
  @crews[at] = crew
}

pub fn Sheet.remove_crew(edit self, id: Int) {
  claim @crews == old @crews.filter(crew => crew.id != id)

  // No repair is left in a run that nobody will drive, and the other crews' runs stay as they were.
  claim every stop in @stops { stop.slot?.crew != id or stop.is_repaired() }
  claim every slot: Slot {
    slot.crew == id or in_run(@stops, slot) == in_run(old @stops, slot)
  }

  @crews.retain(crew => crew.id != id)
  @move_to_end(id)
  _ = @take_out(stop => stop.slot?.crew == id)
}

// Puts what a crew has still to do after all the other stops, so that its repairs come last when
// reports are exported.
fn Sheet.move_to_end(edit self, crew: Int) {
  claim @crews == old @crews
  claim every slot: Slot {
    slot.crew == crew or in_run(@stops, slot) == in_run(old @stops, slot)
  } by {
    if slot.crew != crew {
      sheet_spec.filter_within(
        old @stops,
        stop => not is_left_to(crew, stop),
        stop => stop.slot == slot,
      )
    }
  }

  proof permutation_partition(
    @stops,
    stop => not is_left_to(crew, stop),
    stop => is_left_to(crew, stop),
  )
  @stops = @stops.filter(stop => not is_left_to(crew, stop))
    + @stops.filter(stop => is_left_to(crew, stop))
}

fn is_left_to(crew: Int, stop: Stop) -> Bool { stop.slot?.crew == crew and not stop.is_repaired() }
