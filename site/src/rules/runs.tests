import ./fixtures { ana, plant_stop, repair_at, town }
import ./hours { Hours }

const rush_hour = City {
  ..town,
  keep_open: [KeepOpen { road: :street(1), hours: Hours { from: 471, to: 600 } }],
}

test "a run's times add up its driving and its repairs" {
  run = estimate([repair_at(1, "A6"), repair_at(2, "C5", depth_cm: 5)], ana, town)
  expect run.visits.map(visit => (visit.starts, visit.ends())) == [(430, 472), (478, 505)]
  expect run.visits.map(visit => visit.departure.load.kg) == [260, 140]
  expect run.returns == 517
  expect not run.visits.any(visit => visit.is_flagged())
}

test "a run with no stops never leaves" { expect estimate([], ana, town).returns == 420 }

test "the last kilogram can be used, and once the mix runs out it stays out" {
  stops = [repair_at(1, "A2"), repair_at(2, "A3"), repair_at(3, "A4", depth_cm: 1)]
  exact = estimate(stops, Crew { ..ana, capacity_kg: 480 }, town)
  expect exact.visits.map(visit => visit.is_short) == [false, false, true]
  one_less = estimate(stops, Crew { ..ana, capacity_kg: 479 }, town)
  expect one_less.visits.map(visit => visit.is_short) == [false, true, true]
}

test "the mix has to be hot until the repair ends" {
  expect not estimate([repair_at(1, "A6")], Crew { ..ana, hot_minutes: 52 }, town).visits[0].is_cold
  expect estimate([repair_at(1, "A6")], Crew { ..ana, hot_minutes: 51 }, town).visits[0].is_cold
}

test "both refills fill the truck, but only a fresh load restarts the cooling clock" {
  crew = Crew { ..ana, hot_minutes: 100 }
  topped = estimate([repair_at(1, "A6"), plant_stop(:top_up), repair_at(2, "A6")], crew, town)
  expect topped.visits[1].departure.load == Load { kg: 500, hot_until: 520 }
  expect topped.visits[2].is_cold
  fresh = estimate([repair_at(1, "A6"), plant_stop(:fresh), repair_at(2, "A6")], crew, town)
  expect fresh.visits[1].departure.load == Load { kg: 500, hot_until: 602 }
  expect not fresh.visits[2].is_cold
}

test "a repair is flagged for its last minute" {
  expect estimate([repair_at(1, "A6")], ana, rush_hour).visits[0].broken_rule is not none
  expect estimate([repair_at(1, "A5")], ana, rush_hour).visits[0].broken_rule is none
}

test "waiting for the lane clears that flag, and lets the mix go cold" {
  visit = estimate([Stop { ..repair_at(1, "A6"), waits_for_lane: true }], ana, rush_hour).visits[0]
  expect (visit.arrival.time, visit.starts, visit.ends()) == (430, 600, 642)
  expect visit.broken_rule is none and visit.is_cold
}

test "the drive back counts toward the shift" {
  just_fits = Crew { ..ana, shift: Hours { from: 420, to: 482 } }
  expect not estimate([repair_at(1, "A6")], just_fits, town).visits[0].is_overtime
  too_short = Crew { ..ana, shift: Hours { from: 420, to: 481 } }
  expect estimate([repair_at(1, "A6")], too_short, town).visits[0].is_overtime
  night = Crew { ..ana, shift: Hours { from: 1420, to: 60 } }
  expect not estimate([repair_at(1, "A6")], night, town).visits[0].is_overtime
}

test "a refill that keeps the crew past its shift is flagged, even as the last stop" {
  // The crew is back at 08:02, and loads until 08:22.
  (shift_ends, is_late) = each((502, false), (501, true))
  crew = Crew { ..ana, shift: Hours { from: 420, to: shift_ends } }
  run = estimate([repair_at(1, "A6"), plant_stop(:fresh)], crew, town)
  expect run.visits.map(visit => visit.is_overtime) == [false, is_late]
}

test "a hold-up puts back its own end and all that follows, and isn't driving" {
  held = Stop { ..repair_at(2, "A5"), held_minutes: 30 }
  run = estimate([repair_at(1, "A2"), held, plant_stop(:top_up)], ana, town)
  expect run.visits.map(visit => (visit.starts, visit.ends()))
    == [(422, 464), (470, 542), (550, 560)]
  expect run.visits.map(visit => visit.departure.load.kg) == [260, 20, 500]
  expect run.returns == 560 and run.drive_minutes() == 16
}

test "one more minute of hold-up can leave a repair cold, in its road's hours and past the shift" {
  (held_minutes, flag_count) = each((1, 0), (2, 3))
  crew = Crew { ..ana, hot_minutes: 51, shift: Hours { from: 420, to: 479 } }
  stop = Stop { ..repair_at(1, "A5"), held_minutes }
  visit = estimate([stop], crew, rush_hour).visits[0]
  flags = [visit.is_cold, visit.broken_rule is not none, visit.is_overtime]
  expect flags.count(is_raised => is_raised) == flag_count
}

test "a crew waits until the repair fits without its hold-up" {
  // The road is free from 09:00 to 10:00, and from 11:00 to 13:00.
  hours = [Hours { from: 780, to: 540 }, Hours { from: 600, to: 660 }]
  city = City { ..town, keep_open: hours.map(span => KeepOpen { road: :street(1), hours: span }) }
  (held_minutes, is_blocked) = each((18, false), (19, true), (78, true), (79, true))
  stop = Stop { ..repair_at(1, "A2"), waits_for_lane: true, held_minutes }
  visit = estimate([stop], ana, city).visits[0]
  expect (visit.starts, visit.ends()) == (540, 582 + held_minutes)
  expect (visit.broken_rule is not none) == is_blocked
}

test "a crew waits where it is for a stop's not-before time, as its mix cools, and isn't driving" {
  (not_before, idle, starts, is_cold) =
    each((0, 0, 470, false), (464, 0, 470, false), (552, 88, 558, false), (553, 89, 559, true))
  run = estimate([repair_at(1, "A2"), Stop { ..repair_at(2, "A5"), not_before }], ana, town)
  expect run.visits.map(visit => (visit.idle_minutes(), visit.starts)) == [(0, 422), (idle, starts)]
  expect run.visits[1].is_cold == is_cold
  expect run.returns == starts + 50 and run.drive_minutes() == 16
}

test "a wait for the lane is counted from the arrival that a not-before time leads to" {
  stop = Stop { ..repair_at(1, "A2"), waits_for_lane: true, not_before: 480 }
  visit = estimate([stop], ana, rush_hour).visits[0]
  expect (visit.arrival.time, visit.starts) == (482, 600)
}
