// The days on which a crew works. A night shift belongs to the day on which it starts.
import json { Json }
import time { Date }
import ./hours { days_after }

// From 1 for Monday to 7 for Sunday.
pub type Weekday = Int where 1 <= it <= 7
pub type Weekdays = List<Weekday> where it.size >= 1, "A crew works on at least one weekday."

// One date that's off or working, whatever its weekday.
pub data Switch is Json { day: Date, is_working: Bool }

pub data Calendar is Json {
  weekdays: Weekdays = [1, 2, 3, 4, 5, 6, 7],
  switches: List<Switch> = [],
}

pub fn Calendar.works_on(self, day: Date) -> Bool {
  claim if (any switch in @switches { switch.day == day }) {
    @switches.has(Switch { day, is_working: result })
  } else {
    result == (any weekday in @weekdays { weekday == day.weekday() })
  }

  @switches.first_where(switch => switch.day == day)?.is_working else @weekdays.has(day.weekday())
}

pub fn Calendar.switch_day(edit self, day: Date, is_working: Bool) {
  claim every other: Date {
    @works_on(other) == (if other == day { is_working } else { old @works_on(other) })
  }

  if @switches.find_where(switch => switch.day == day) is some(at) {
    @switches[at].is_working = is_working
  } else {
    @switches.push(Switch { day, is_working })
  }
}

// The first that's later than `from`. There always is one, since some weekday is worked and only so
// many dates have been switched.
pub fn Calendar.next_working_day(self, from: Date) -> Date {
  claim from < result and @works_on(result)
  claim every day: Date { not (from < day < result and @works_on(day)) }

  var next = days_after(from, 1)
  while not @works_on(next) {
    invariant from < next and (every day: Date { not (from < day < next and @works_on(day)) })

    next = days_after(next, 1)
  }

  next
}
