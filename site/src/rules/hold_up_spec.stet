// What a hold-up may and may not do to a run. None of this is built into the page.
import ./city { City }
import ./run_spec { follows, is_estimate, stops_of, truck_before }
import ./runs { Run, Truck, Visit }
import ./stops { Stop }
import ./trucks { Crew }

// Of the first `count` stops, each has the same reports and the same asphalt as before. Each has
// the same times too, up to and including the start of the stop `id`.
pub spec fn changes_only_times_from(id: Int, was: Run, now: Run, count: Int) -> Bool {
  count <= was.visits.size
    and now.visits.size == was.visits.size
    and (every i in 0..count {
      (before, after) = (was.visits[i], now.visits[i])
      after.stop.work == before.stop.work
        and after.departure.load.kg == before.departure.load.kg
        and after.is_short == before.is_short
        and ((any at in 0..i { was.visits[at].stop.id == id })
          or (after.arrival == before.arrival
            and after.starts == before.starts
            and (before.stop.id == id or run_spec.goes_alike(before, after))))
    })
}

// The stops are the same, apart from the hold-up of the stop `id`.
pub spec fn differ_in_hold_up(was: [Stop], now: [Stop], id: Int) -> Bool {
  now.size == was.size
    and (every i in 0..was.size {
      now[i] == was[i]
        or (was[i].id == id and now[i] == Stop { ..was[i], held_minutes: now[i].held_minutes })
    })
}

pub proof fn spares_what_came_first(id: Int, was: Run, now: Run, city: City, count: Int) {
  require is_estimate(was, city) and is_estimate(now, city) and was.crew == now.crew
  require differ_in_hold_up(stops_of(was), stops_of(now), id) and 0 <= count <= was.visits.size
  claim changes_only_times_from(id, was, now, count)

  if count > 0 {
    spares_what_came_first(id, was, now, city, count - 1)
    if (every at in 0..count { was.visits[at].stop.id != id }) {
      spec truck = truck_before(was.visits, count - 1, was.crew, city)
      run_spec.same_stop_goes_alike(
        truck,
        was.visits[count - 1],
        now.visits[count - 1],
        was.crew,
        city,
      )
    }
  }
}

// Lost time is never hidden, even by a wait for the lane: a repair starts just when it would with
// no hold-up, and ends that much later.
pub proof fn only_moves_the_end(truck: Truck, plain: Visit, held: Visit, crew: Crew, city: City) {
  require follows(truck, plain, crew, city) and follows(truck, held, crew, city)
  require held.stop.is_repair() and plain.stop == Stop { ..held.stop, held_minutes: 0 }
  claim held.starts == plain.starts and held.ends() == plain.ends() + held.stop.held_minutes
}
