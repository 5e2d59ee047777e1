import ./fixtures { march }

fn days_worked(calendar: Calendar) -> List<Int> {
  march(1).through(march(9)).filter(day => calendar.works_on(day)).map(day => Int(day.day))
}

test "a crew works every day until it's told otherwise" {
  expect days_worked(Calendar {}) == [1, 2, 3, 4, 5, 6, 7, 8, 9]
}

test "a switched date wins over the weekdays, either way" {
  var calendar = Calendar { weekdays: [1, 2, 7] }
  expect days_worked(calendar) == [1, 2, 7, 8, 9]
  calendar.switch_day(march(2), false)
  calendar.switch_day(march(6), true)
  expect days_worked(calendar) == [1, 6, 7, 8, 9]
  calendar.switch_day(march(6), false)
  expect days_worked(calendar) == [1, 7, 8, 9]
}

test "the next working day may be weeks away" {
  var calendar = Calendar { weekdays: [5] }
  expect calendar.next_working_day(march(4)) == march(5)
  for day in [12, 19] { calendar.switch_day(march(day), false) }
  expect calendar.next_working_day(march(5)) == march(26)
}
