// Finds where a trip to the plant would save a run whose mix gives out.
import ./city { City }
import ./hours { RunMinute }
import ./run_spec { has_good_mix, is_with_stop }
import ./runs { Run, Visit }
import ./stops { Stop, any_time }
import ./trucks { Refill }

// `run` is how the day would go with this refill inserted at `index`.
pub data Fit { index: Size, kind: Refill, run: Run }

// The refill to offer. It's placed by hand, so it has no not-before time.
pub fn best_fit(run: Run, city: City) -> Fit? {
  claim if result is some(fit) {
    run.first_bad_mix() is some(bad)
      and fit.run.visits.size == run.visits.size + 1
      and (every i in 0..=bad + 1 {
        fit.run.visits[i].stop.is_repaired()
          or not (fit.run.visits[i].is_short or fit.run.visits[i].is_cold)
      })
  }

  // What's offered is the same run with one refill more, after the work that's been done.
  claim if result is some(fit) {
    is_with_stop(run, fit.run, fit.index, Stop { id: 0, work: :refill(fit.kind) }, city)
      and run.stops_behind() <= fit.index < run.visits.size
  }

  // No refill is said not to fit if one does, anywhere that the crew hasn't left behind it.
  claim if result is none and run.first_bad_mix() is some(bad) {
    every index in run.stops_behind()..=bad {
      every kind: Refill {
        is_no_help(run, bad, index, Stop { id: 0, work: :refill(kind) }, city)
      }
    }
  }

  all_fits(run, any_time, city).first()
}

// The refills that get the crew through its first bad stop. The first upsets the fewest stops, then
// leaves the fewest flags, and then ends the day soonest. One before the first stop tips out a
// whole truckload, so it loses a tie.
pub fn all_fits(run: Run, not_before: RunMinute, city: City) -> List<Fit> {
  claim every fit in result {
    is_with_stop(run, fit.run, fit.index, Stop { id: 0, work: :refill(fit.kind), not_before }, city)
      and fit.run.visits.size == run.visits.size + 1
      and run.first_bad_mix() is some(bad)
      and run.stops_behind(minute: not_before) <= fit.index <= bad
      and has_good_mix(fit.run, bad + 2)
  }

  claim if result.is_empty() and run.first_bad_mix() is some(bad) {
    every index in run.stops_behind(minute: not_before)..=bad {
      every kind: Refill {
        is_no_help(run, bad, index, Stop { id: 0, work: :refill(kind), not_before }, city)
      }
    }
  }

  bad = run.first_bad_mix() else return []
  var fits = List<Fit>()
  earliest = run.stops_behind(minute: not_before)
  for index in earliest..bad + 1 {
    // Each refill that has been tried, and gets the crew through, has been kept.
    invariant fits.size > 0
      or (every tried in earliest..index {
        every kind: Refill {
          is_no_help(run, bad, tried, Stop.proposed_refill(kind, not_before), city)
        }
      })

    for kind in Refill.all {
      refilled = run.with_stop(index, Stop.proposed_refill(kind, not_before), city)
      if refilled.first_bad_mix() is some(next) and next <= bad + 1 { continue }
      fits.push(Fit { index, kind, run: refilled })
    }
  }

  fits.sorted_by(fit => (fit.new_flags(run), fit.run.flag_count(), fit.run.returns, fit.index == 0))
}

spec fn is_no_help(run: Run, bad: Int, index: Size, refill: Stop, city: City) -> Bool {
  if run.with_stop(index, refill, city) returns refilled { not has_good_mix(refilled, bad + 2) }
}

// How many stops the delay would push into new trouble, such as a rush hour.
pub fn Fit.new_flags(self, before: Run) -> Int {
  var count = 0
  for i in @index..before.visits.size {
    if gains_a_flag(before.visits[i], @run.visits[i + 1]) { count += 1 }
  }

  count
}

fn gains_a_flag(before: Visit, after: Visit) -> Bool {
  (after.is_short and not before.is_short)
    or (after.is_cold and not before.is_cold)
    or (after.is_overtime and not before.is_overtime)
    or (after.broken_rule is not none and before.broken_rule is none)
}
