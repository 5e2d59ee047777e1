// What `runs.estimate` is proved against. None of this is built into the page.
import ./city { City }
import ./lanes { blocks_a_lane }
import ./runs { Truck, Visit, setting_out }
import ./trucks { Crew }

// The asphalt that the first `count` visits call for, counting from the last refill among them.
pub spec fn kg_since_refill(visits: [Visit], count: Int) -> Int {
  if not (0 < count <= visits.size) { return 0 }
  match visits[count - 1].stop.work {
    :repair(job) => kg_since_refill(visits, count - 1) + job.kg()
    :refill(_) => 0
  }
}

// When the truck last left the plant with nothing but new mix.
pub spec fn last_fresh_load(visits: [Visit], count: Int, crew: Crew) -> Int {
  if not (0 < count <= visits.size) { return crew.shift.from }
  if visits[count - 1].stop.work is :refill(:fresh) { return visits[count - 1].ends() }
  last_fresh_load(visits, count - 1, crew)
}

// Without a flag, no crew is sent to lay more than a truckload between refills, or to lay mix that
// left the plant too long ago, however often it has been topped up since.
pub spec fn has_exact_mix_flags(visits: [Visit], i: Int, crew: Crew) -> Bool {
  visit = visits.get(i) else return false
  :repair(job) = visit.stop.work else return not visit.has_bad_mix()
  visit.is_short == (kg_since_refill(visits, i) + job.kg() > crew.capacity_kg)
    and visit.is_cold == (visit.ends() - last_fresh_load(visits, i, crew) > crew.hot_minutes)
}

pub spec fn has_exact_lane_flag(visit: Visit, city: City) -> Bool {
  :repair(job) = visit.stop.work else return visit.broken_rule is none
  (visit.broken_rule is not none) == blocks_a_lane(city.keep_open, job, visit.starts, visit.ends())
}

// A visit takes the truck as the one before left it.
pub spec fn follows(truck: Truck, visit: Visit, crew: Crew, city: City) -> Bool {
  (before, after) = (truck.load, visit.departure.load)
  visit.starts >= truck.time and match visit.stop.work {
    :repair(job) => visit.ends() == visit.starts + job.minutes()
      and after.kg == max(0, before.kg - job.kg())
      and after.hot_until == before.hot_until
      and visit.is_short == (job.kg() > before.kg)
      and visit.is_cold == (visit.ends() > before.hot_until)
    :refill(kind) => visit.ends() == visit.starts + city.refill_minutes(kind)
      and after.kg == crew.capacity_kg
      and after.hot_until
        == (if kind == :fresh { visit.ends() + crew.hot_minutes } else { before.hot_until })
      and not visit.has_bad_mix()
  }
}

pub spec fn truck_before(visits: [Visit], i: Int, crew: Crew, city: City) -> Truck {
  if 0 < i <= visits.size { visits[i - 1].departure } else { setting_out(crew, city) }
}

pub spec fn is_chained(visits: [Visit], crew: Crew, city: City) -> Bool {
  every i in 0..visits.size {
    follows(truck_before(visits, i, crew, city), visits[i], crew, city)
  }
}

pub proof fn load_before(visits: [Visit], i: Int, crew: Crew, city: City) {
  require is_chained(visits, crew, city) and 0 <= i <= visits.size

  spec load = truck_before(visits, i, crew, city).load
  claim load.kg == max(0, crew.capacity_kg - kg_since_refill(visits, i))
  claim load.hot_until == last_fresh_load(visits, i, crew) + crew.hot_minutes

  if i > 0 { load_before(visits, i - 1, crew, city) }
}
