// What a hold-up may and may not do to a run. None of this is built into the page.
import ./city { City }
import ./run_spec { follows, is_estimate, stops_of, truck_before }
import ./runs { Run, Truck, Visit }
import ./stops { Stop }
import ./trucks { Crew }

// Of the first `count` stops, each has the same reports and the same asphalt as before. Each has
// the same times too, up to and including the start of the stop `id`.
pub spec fn changes_only_times_from(id: Int, before: Run, after: Run, count: Int) -> Bool {
  count <= before.visits.size
    and after.visits.size == before.visits.size
    and (every i in 0..count {
      (plain, held) = (before.visits[i], after.visits[i])
      held.stop.work == plain.stop.work
        and held.departure.load.kg == plain.departure.load.kg
        and held.is_short == plain.is_short
        and ((any at in 0..i { before.visits[at].stop.id == id })
          or (held.arrival == plain.arrival
            and held.starts == plain.starts
            and (plain.stop.id == id or run_spec.goes_alike(plain, held))))
    })
}

// The stops are the same, apart from the hold-up of the stop `id`.
pub spec fn differ_in_hold_up(before: [Stop], after: [Stop], id: Int) -> Bool {
  after.size == before.size
    and (every i in 0..before.size {
      after[i] == before[i]
        or (before[i].id == id
          and after[i] == Stop { ..before[i], held_minutes: after[i].held_minutes })
    })
}

pub proof fn spares_what_came_first(id: Int, before: Run, after: Run, city: City, count: Int) {
  require is_estimate(before, city) and is_estimate(after, city) and before.crew == after.crew
  require differ_in_hold_up(stops_of(before), stops_of(after), id)
    and 0 <= count <= before.visits.size
  claim changes_only_times_from(id, before, after, count)

  if count > 0 {
    spares_what_came_first(id, before, after, city, count - 1)
    if (every at in 0..count { before.visits[at].stop.id != id }) {
      spec truck = truck_before(before.visits, count - 1, before.crew, city)
      run_spec.same_stop_goes_alike(
        truck,
        before.visits[count - 1],
        after.visits[count - 1],
        before.crew,
        city,
      )
    }
  }
}

// Lost time is never hidden, even by a wait for the lane: a repair starts just when it would with
// no hold-up, and ends that much later.
pub proof fn only_moves_the_end(truck: Truck, plain: Visit, held: Visit, crew: Crew, city: City) {
  require follows(truck, plain, crew, city) and follows(truck, held, crew, city)
  require held.stop.is_repair() and plain.stop == Stop { ..held.stop, held_minutes: 0 }
  claim held.starts == plain.starts and held.ends() == plain.ends() + held.stop.held_minutes
}
