import ./drawn { DrawnSheet }
import ./fixtures { ana, march, repair_at, town }
import ./hours { Hours }
import ./lanes { KeepOpen }
import ./runs { estimate }
import ./sheet { Sheet }
import ./stops { Slot }
import ./trucks { Crew }

// Ana's 500 kg run out at the third stop.
const three: List<Stop> = [repair_at(1, "A2"), repair_at(2, "A9"), repair_at(3, "A10")]

test "a sound run needs no refill" {
  expect best_fit(estimate(three[..2], ana, town), town) is none
  expect best_fit(estimate([], ana, town), town) is none
}

test "a top-up goes where the run passes closest to the plant" {
  run = estimate(three, ana, town)
  fit = best_fit(run, town) else panic("one fits")
  expect (fit.index, fit.kind, fit.run.returns - run.returns) == (1, :top_up, 14)
}

test "cold mix calls for a fresh load" {
  run = estimate(three, Crew { ..ana, capacity_kg: 2000, hot_minutes: 110 }, town)
  expect best_fit(run, town)?.kind == :fresh
}

test "no refill helps with a hole that's larger than the truck" {
  run = estimate([repair_at(1, "A2"), repair_at(2, "A3", depth_cm: 21)], ana, town)
  expect run.first_bad_mix() == 1 and best_fit(run, town) is none
}

test "a longer detour is better than pushing a sound repair into the rush hour" {
  stops = [repair_at(1, "A2"), repair_at(2, "B9"), repair_at(3, "A10")]
  rule = KeepOpen { road: :street(2), hours: Hours { from: 525, to: 700 } }
  city = City { ..town, keep_open: [rule] }
  expect best_fit(estimate(stops, ana, city), city)?.index == 2
}

test "a crew that managed a flagged repair is offered a refill for the next" {
  stops = three.map(stop => Stop { ..stop, repaired_on: march(1) }) + [repair_at(4, "A11")]
  expect best_fit(estimate(stops, ana, town), town)?.index == 3
}

test "an untouched load isn't tipped out if a later refill does as well" {
  stops = [repair_at(1, "A1"), Stop { ..repair_at(2, "B1"), waits_for_lane: true }]
  rule = KeepOpen { road: :street(2), hours: Hours { from: 420, to: 570 } }
  city = City { ..town, keep_open: [rule] }
  expect best_fit(estimate(stops, ana, city), city)?.index == 1
}

// The run's flags, as pairs of its stop's id and a number for the kind of flag.
fn flags_in(run: Run) -> List<(Int, Int)> {
  var flags = List<(Int, Int)>()
  for visit in run.visits {
    kinds = [visit.is_short, visit.is_cold, visit.is_overtime, visit.broken_rule is not none]
    for kind, is_raised in kinds {
      if is_raised { flags.push((visit.stop.id, kind)) }
    }
  }

  flags
}

// Adds the refill as a dispatcher would. It's none if the mix still gives out by the same stop.
fn upset_by_hand(sheet: Sheet, run: Run, index: Size, kind: Refill) -> Int? {
  var tried = sheet
  tried.add_refill(
    kind,
    Slot { crew: run.crew.id, day: march(1) },
    ahead_of: run.visits[index].stop.id,
  )
  refilled = tried.run(run.crew, march(1))
  if refilled.first_bad_mix() is some(next) and next <= (try run.first_bad_mix()) + 1 {
    return none
  }

  (before, after) = (flags_in(run), flags_in(refilled))
  run.visits.count(visit => after.any(flag => flag.0 == visit.stop.id and not before.has(flag)))
}

test "an offer counts the stops that it would upset, and no refill upsets fewer" (
  drawn: DrawnSheet,
) {
  set_time_limit(120s)
  sheet = drawn.sheet()
  for run in sheet.runs_on(march(1)) {
    fit = best_fit(run, sheet.city) else continue
    expect upset_by_hand(sheet, run, fit.index, fit.kind) == fit.new_flags(run)
    for index in run.stops_behind()..run.visits.size {
      for kind in Refill.all {
        upset = upset_by_hand(sheet, run, index, kind) else continue
        expect upset >= fit.new_flags(run)
      }
    }
  }
}
