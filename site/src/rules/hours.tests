const morning = Hours { from: 420, to: 540 }
const night = Hours { from: 1320, to: 120 }

test "one minute inside the hours is enough, and touching them isn't" {
  expect not morning.overlaps(400, 420) and morning.overlaps(400, 421)
  expect not morning.overlaps(540, 560) and morning.overlaps(539, 560)
}

test "work that starts before the hours and ends after them overlaps" {
  expect morning.overlaps(400, 600)
}

test "hours cross midnight, and come round again the next day" {
  expect night.overlaps(60, 70) and night.overlaps(1430, 1450) and not night.overlaps(120, 1320)
  expect morning.overlaps(1440 + 410, 1440 + 430)
  expect (morning.end(), night.end()) == (540, 1560)
}

test "times are written as a clock shows them" {
  expect (clock(65), clock(1500), night.label()) == ("01:05", "01:00", "22:00–02:00")
  expect (length(59), length(120), length(125)) == ("59 min", "2 h", "2 h 5 min")
}
