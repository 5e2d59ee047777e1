// Whether a run's shift has begun, is over, or falls on a day off.
part of sheet

pub fn Sheet.is_over(self, slot: Slot, now: Now) -> Bool {
  claim result == sheet_spec.is_over(slot, @crews, now)

  ends = @crew(slot.crew)?.shift.end() else minutes_per_day
  now.minute_of(slot.day) >= ends
}

pub fn Sheet.has_begun(self, slot: Slot, now: Now) -> Bool {
  claim result == sheet_spec.has_begun(slot, @crews, now)

  begins = @crew(slot.crew)?.shift.from else 0
  now.minute_of(slot.day) >= begins
}

pub fn Sheet.is_off(self, slot: Slot) -> Bool {
  claim result == sheet_spec.is_off(slot, @crews)

  @crews.any(crew => crew.id == slot.crew and not crew.calendar.works_on(slot.day))
}

// The crew's first working day after this one whose run isn't over.
pub fn Sheet.next_shift(self, crew: Crew, from: Date, now: Now) -> Date {
  claim from < result and crew.calendar.works_on(result)
  claim not sheet_spec.is_over(Slot { crew: crew.id, day: result }, @crews, now)
  claim every day: Date {
    if from < day < result and crew.calendar.works_on(day) {
      sheet_spec.is_over(Slot { crew: crew.id, day }, @crews, now)
    }
  }

  var next = crew.calendar.next_working_day(from)
  while @is_over(Slot { crew: crew.id, day: next }, now) {
    next = crew.calendar.next_working_day(next)
  }

  next
}
