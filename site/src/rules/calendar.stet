// The days on which a crew works. A night shift belongs to the day on which it starts.
import json { Json }
import time { Date }
import ./hours { days_after }

// From 1 for Monday to 7 for Sunday.
pub type Weekday = Int where 1 <= it <= 7
pub type Weekdays = List<Weekday> where it.size >= 1, "A crew works on at least one weekday."

pub data Calendar is Json {
  weekdays: Weekdays = [1, 2, 3, 4, 5, 6, 7],
  // The dates that have been switched, and whether each is worked.
  switched: Map<Date, Bool> = Map(),
}

pub fn Calendar.works_on(self, day: Date) -> Bool {
  claim if @switched.get(day) is some(is_working) {
    result == is_working
  } else {
    result == (any weekday in @weekdays { weekday == day.weekday() })
  }

  @switched.get(day) else @weekdays.has(day.weekday())
}

// There always is one, since some weekday is worked and only so many dates have been switched.
pub fn Calendar.next_working_day(self, after: Date) -> Date {
  claim after < result and @works_on(result)
  claim every day: Date { not (after < day < result and @works_on(day)) }

  var next = days_after(after, 1)
  while not @works_on(next) {
    invariant after < next and (every day: Date { not (after < day < next and @works_on(day)) })

    next = days_after(next, 1)
  }

  next
}
