import ./fixtures { march, report }

test "asphalt and time are rounded up" {
  expect asphalt_kg(100, 10) == 240 and repair_minutes(240) == 42
  expect asphalt_kg(60, 8) == 70 and repair_minutes(70) == 21
  expect asphalt_kg(10, 1) == 1
}

test "a merged job takes its size and its date from different reports" {
  large = Job(report(1, depth_cm: 10, due: 20))
  urgent = Job(report(2, depth_cm: 5, due: 3))
  for job in [large.merged_with(urgent), urgent.merged_with(large)] {
    expect (job.kg(), job.minutes(), job.promised()) == (240, 42, march(3))
  }
}

test "three reports that agree count as one" {
  job = Job(report(1)).merged_with(Job(report(2))).merged_with(Job(report(3)))
  expect (job.kg(), job.promised(), job.number()) == (240, march(10), 1)
}

test "an early day in a far year isn't the earliest promise" {
  far = Report { ..report(1), promised: Date.of(9999, 1, 1) else panic("that's a date") }
  expect Job(far).merged_with(Job(report(2, due: 31))).promised() == march(31)
}
