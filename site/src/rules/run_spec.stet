// What `runs.estimate` is proved against. None of this is built into the page.
import ./city { City }
import ./grid { Corner }
import ./lanes { blocks_a_lane, is_first_clear, is_never_clear }
import ./runs { Run, Truck, Visit }
import ./sheet_spec { inserted }
import ./stops { Stop }
import ./trucks { Crew, Load }

// Every time, load and flag in the run is the one that its stops, its crew and the city call for.
pub spec fn is_estimate(run: Run, city: City) -> Bool {
  opaque

  last = truck_before(run.visits, run.visits.size, run.crew, city)
  is_chained(run.visits, run.crew, city)
    and run.returns == last.time + driving(last.corner, city.plant, city)
}

pub spec fn stops_of(run: Run) -> [Stop] { run.visits.map(visit => visit.stop) }

// `longer` is how the same crew's day goes with this one stop more.
pub spec fn is_with_stop(run: Run, longer: Run, index: Int, stop: Stop, city: City) -> Bool {
  longer.crew == run.crew
    and stops_of(longer) == inserted(stops_of(run), index, stop)
    and is_estimate(longer, city)
}

pub spec fn has_no_flag(visit: Visit) -> Bool {
  not (visit.is_short or visit.is_cold or visit.is_overtime) and visit.broken_rule is none
}

pub spec fn is_repaired_or_unflagged(visit: Visit) -> Bool {
  visit.stop.repaired_on is not none or has_no_flag(visit)
}

// Of the first `count` stops, none that's still to be made is short or cold.
pub spec fn has_good_mix(run: Run, count: Int) -> Bool {
  every i, visit in run.visits {
    i >= count or visit.stop.repaired_on is not none or not (visit.is_short or visit.is_cold)
  }
}

// The asphalt that the first `count` visits call for, counting from the last refill among them.
pub spec fn kg_since_refill(visits: [Visit], count: Int) -> Int {
  if not (0 < count <= visits.size) { return 0 }
  match visits[count - 1].stop.work {
    :repair(job) => kg_since_refill(visits, count - 1) + job.kg()
    :refill(_) => 0
  }
}

// When the truck last left the plant with nothing but new mix.
pub spec fn last_fresh_load(visits: [Visit], count: Int, crew: Crew) -> Int {
  if not (0 < count <= visits.size) { return crew.shift.from }
  if visits[count - 1].stop.work is :refill(:fresh) { return visits[count - 1].ends() }
  last_fresh_load(visits, count - 1, crew)
}

// Without a flag, no crew is sent to lay more than a truckload between refills, or to lay mix that
// left the plant too long ago, however often it has been topped up since.
pub spec fn has_exact_mix_flags(visits: [Visit], i: Int, crew: Crew) -> Bool {
  visit = visits.get(i) else return false
  :repair(job) = visit.stop.work else return not (visit.is_short or visit.is_cold)
  visit.is_short == (kg_since_refill(visits, i) + job.kg() > crew.capacity_kg)
    and visit.is_cold == (visit.ends() - last_fresh_load(visits, i, crew) > crew.hot_minutes)
}

// The rule that a flag names is one that the repair breaks.
pub spec fn has_exact_lane_flag(visit: Visit, city: City) -> Bool {
  :repair(job) = visit.stop.work else return visit.broken_rule is none
  match visit.broken_rule {
    some(rule) =>
      city.keep_open.has(rule) and blocks_a_lane([rule], job, visit.starts, visit.ends())
    none => not blocks_a_lane(city.keep_open, job, visit.starts, visit.ends())
  }
}

pub spec fn driving(from: Corner, to: Corner, city: City) -> Int {
  ((from.street - to.street).abs() + (from.avenue - to.avenue).abs()) * city.block_minutes
}

spec fn destination(stop: Stop, city: City) -> Corner {
  if stop.work is :repair(job) { job.reports[0].place.corner } else { city.plant }
}

// A crew starts as it arrives, unless it's told to wait for a lane that will come free.
spec fn starts_on_time(visit: Visit, city: City) -> Bool {
  arrives = visit.arrival.time
  if visit.stop.work is :repair(job)
      and visit.stop.waits_for_lane
      and not is_never_clear(city.keep_open, job, arrives) {
    return is_first_clear(city.keep_open, job, arrives, visit.starts)
  }

  visit.starts == arrives
}

spec fn minutes_at(stop: Stop, city: City) -> Int {
  match stop.work {
    :repair(job) => job.minutes() + stop.held_minutes
    :refill(:fresh) => city.fresh_minutes
    :refill(:top_up) => city.top_up_minutes
  }
}

spec fn has_exact_times(truck: Truck, visit: Visit, crew: Crew, city: City) -> Bool {
  corner = destination(visit.stop, city)
  sets_out = max(truck.time, visit.stop.not_before)
  visit.free_from == truck.time
    and visit.arrival.corner == corner
    and visit.departure.corner == corner
    and visit.arrival.time == sets_out + driving(truck.corner, corner, city)
    and starts_on_time(visit, city)
    and visit.ends() == visit.starts + minutes_at(visit.stop, city)
    and visit.is_overtime == (visit.ends() + driving(corner, city.plant, city) > crew.shift.end())
}

spec fn has_exact_load(before: Load, visit: Visit, crew: Crew) -> Bool {
  after = visit.departure.load
  visit.arrival.load == before and match visit.stop.work {
    :repair(job) => after.kg == max(0, before.kg - job.kg())
      and after.hot_until == before.hot_until
      and visit.is_short == (job.kg() > before.kg)
      and visit.is_cold == (visit.ends() > before.hot_until)
    :refill(kind) => after.kg == crew.capacity_kg
      and after.hot_until
        == (if kind == :fresh { visit.ends() + crew.hot_minutes } else { before.hot_until })
      and not (visit.is_short or visit.is_cold)
  }
}

// A visit takes the truck as the one before left it.
pub spec fn follows(truck: Truck, visit: Visit, crew: Crew, city: City) -> Bool {
  has_exact_times(truck, visit, crew, city)
    and has_exact_load(truck.load, visit, crew)
    and has_exact_lane_flag(visit, city)
}

pub spec fn truck_before(visits: [Visit], i: Int, crew: Crew, city: City) -> Truck {
  if 0 < i <= visits.size { return visits[i - 1].departure }
  load = Load { kg: crew.capacity_kg, hot_until: crew.shift.from + crew.hot_minutes }
  Truck { corner: city.plant, time: crew.shift.from, load }
}

pub spec fn is_chained(visits: [Visit], crew: Crew, city: City) -> Bool {
  every i in 0..visits.size {
    follows(truck_before(visits, i, crew, city), visits[i], crew, city)
  }
}

pub proof fn load_before(visits: [Visit], i: Int, crew: Crew, city: City) {
  require is_chained(visits, crew, city) and 0 <= i <= visits.size

  spec load = truck_before(visits, i, crew, city).load
  claim load.kg == max(0, crew.capacity_kg - kg_since_refill(visits, i))
  claim load.hot_until == last_fresh_load(visits, i, crew) + crew.hot_minutes

  if i > 0 { load_before(visits, i - 1, crew, city) }
}

// Stops may differ in their ids and their slots, and still ask the same of a crew.
pub spec fn is_same_work(a: Stop, b: Stop) -> Bool {
  a.work == b.work
    and a.waits_for_lane == b.waits_for_lane
    and a.repaired_on == b.repaired_on
    and a.held_minutes == b.held_minutes
    and a.not_before == b.not_before
}

pub spec fn has_same_work(a: [Stop], b: [Stop]) -> Bool {
  a.size == b.size and (every i in 0..a.size { is_same_work(a[i], b[i]) })
}

// The spec leaves no choice: the same work has the same times, and is flagged at the same stops.
pub proof fn same_work_goes_alike(a: Run, b: Run, city: City, count: Int) {
  require is_estimate(a, city) and is_estimate(b, city) and a.crew == b.crew
  require 0 <= count <= min(a.visits.size, b.visits.size)
  require every i in 0..count { is_same_work(a.visits[i].stop, b.visits[i].stop) }
  claim every i in 0..count { goes_alike(a.visits[i], b.visits[i]) }

  if count > 0 {
    same_work_goes_alike(a, b, city, count - 1)
    spec truck = truck_before(a.visits, count - 1, a.crew, city)
    same_stop_goes_alike(truck, a.visits[count - 1], b.visits[count - 1], a.crew, city)
  }
}

pub spec fn goes_alike(a: Visit, b: Visit) -> Bool {
  a.free_from == b.free_from
    and a.starts == b.starts
    and a.departure == b.departure
    and has_no_flag(a) == has_no_flag(b)
}

pub proof fn same_stop_goes_alike(truck: Truck, a: Visit, b: Visit, crew: Crew, city: City) {
  require follows(truck, a, crew, city) and follows(truck, b, crew, city)
  require a.stop.work == b.stop.work and a.stop.waits_for_lane == b.stop.waits_for_lane
  require a.stop.held_minutes == b.stop.held_minutes and a.stop.not_before == b.stop.not_before
  claim goes_alike(a, b)
}
