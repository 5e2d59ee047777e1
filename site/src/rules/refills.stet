// Finds where a trip to the plant would save a run whose mix gives out.
import ./city { City }
import ./runs { Run, estimate }
import ./stops { Stop }
import ./trucks { Refill }

// `run` is how the day would go with this refill inserted at `index`.
pub data Fit { index: Size, kind: Refill, run: Run }

// Of the refills that get the crew through its first bad stop, this is the one that upsets the
// fewest other stops, then leaves the fewest flags, and then ends the day soonest.
pub fn best_fit(run: Run, city: City) -> Fit? {
  claim if result is some(fit) {
    run.first_bad_mix() is some(bad)
      and fit.run.visits.size == run.visits.size + 1
      and (every i in 0..=bad + 1 {
        fit.run.visits[i].stop.is_repaired()
          or not (fit.run.visits[i].is_short or fit.run.visits[i].is_cold)
      })
  }

  bad = try run.first_bad_mix()
  var fits = List<Fit>()
  for index in max(1, run.stops_behind())..=bad {
    for kind in Refill.all {
      refilled = with_refill(run, index, kind, city)
      if refilled.first_bad_mix() is some(next) and next <= bad + 1 { continue }
      fits.push(Fit { index, kind, run: refilled })
    }
  }

  fits.min_by(fit => (fit.new_flags(run), fit.run.flag_count(), fit.run.returns))
}

fn with_refill(run: Run, index: Size, kind: Refill, city: City) -> Run {
  claim result.visits.size == run.visits.size + 1

  var stops = run.stops()
  stops.insert(index, Stop.proposed_refill(kind))
  estimate(stops, run.crew, city)
}

// How many sound stops the delay would push into trouble, such as a rush hour.
pub fn Fit.new_flags(self, before: Run) -> Int {
  var count = 0
  for i in @index..before.visits.size {
    if @run.visits[i + 1].is_flagged() and not before.visits[i].is_flagged() { count += 1 }
  }

  count
}
