// Dropping finished runs, or every report.
part of sheet

// Drops the finished runs of earlier days, and returns how many repairs that was.
pub fn Sheet.forget_before(edit self, day: Date) -> Int {
  claim @stops.filter(is_unmade) == old @stops.filter(is_unmade)
  claim every slot: Slot {
    slot.day < day or in_run(@stops, slot) == in_run(old @stops, slot)
  }

  // A repair's times come from the stops ahead of it, so one that's unmade keeps its whole run.
  claim every stop in old @stops {
    if is_unmade(stop) and stop.slot is some(slot) {
      in_run(@stops, slot) == in_run(old @stops, slot)
    }
  }

  claim every stop in @stops {
    old @stops.has(stop)
      and (is_unmade(stop)
        or (stop.slot is some(slot)
          and (slot.day >= day
            or (any other in old @stops { is_unmade(other) and other.slot == slot }))))
  }

  repairs = @stops.count(stop => stop.is_repair())
  unsettled = @stops.filter(stop => stop.is_unmade()).filter_map(stop => stop.slot)
  @stops.retain(stop => is_needed(stop, day, unsettled))
  proof sheet_spec.filter_within(old @stops, stop => is_needed(stop, day, unsettled), is_unmade)
  prove every run: Slot {
    if run.day >= day or unsettled.has(run) { in_run(@stops, run) == in_run(old @stops, run) }
  } by {
    sheet_spec.filter_within(
      old @stops,
      stop => is_needed(stop, day, unsettled),
      stop => stop.slot == run,
    )
  }

  repairs - @stops.count(stop => stop.is_repair())
}

fn is_needed(stop: Stop, day: Date, unsettled: [Slot]) -> Bool {
  stop.is_unmade() or (stop.slot is some(slot) and (slot.day >= day or unsettled.has(slot)))
}

pub fn Sheet.clear_reports(edit self) {
  claim @stops.is_empty() and @imported.is_empty()

  @stops.clear()
  @kept_apart.clear()
  @imported.clear()
  @next_report = 1
}
