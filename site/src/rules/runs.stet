// Plays a crew's stops through in order, to find when it reaches each and what goes wrong there.
import time { Date }
import ./city { City }
import ./grid { Corner }
import ./hours { RunMinute, days_after, minutes_per_day }
import ./jobs { Job }
import ./lanes { KeepOpen, broken_rule, first_clear_start }
import ./run_spec
import ./stops { Stop, any_time }
import ./trucks { Crew, Load, Refill }

// Where a truck is, when, and with what.
pub data Truck { corner: Corner, time: Int, load: Load }

pub data Visit {
  stop: Stop,
  // When the crew is done with the stop before, or else begins its shift.
  free_from: Int,
  arrival: Truck,
  starts: Int,
  departure: Truck,
  is_short: Bool = false,
  is_cold: Bool = false,
  broken_rule: KeepOpen? = none,
  // From here the crew couldn't be back at the plant by the end of its shift.
  is_overtime: Bool = false,
}

pub fn Visit.sets_out(self) -> Int { max(@free_from, @stop.not_before) }

// How long the crew waits where it is, before it sets out for this stop.
pub fn Visit.idle_minutes(self) -> Int { @sets_out() - @free_from }

pub fn Visit.ends(self) -> Int { @departure.time }
pub fn Visit.has_bad_mix(self) -> Bool { @is_short or @is_cold }

pub fn Visit.is_flagged(self) -> Bool {
  claim result == not run_spec.has_no_flag(self)

  @is_short or @is_cold or @broken_rule is not none or @is_overtime
}

// The date on which the work ends, which is after its run's day if that's past midnight.
pub fn Visit.end_day(self, run_day: Date) -> Date {
  // Work that ends on the stroke of midnight belongs to the day before.
  spec days = result.day_number() - run_day.day_number()
  claim days * minutes_per_day < @ends() <= (days + 1) * minutes_per_day

  days_after(run_day, (@ends() - 1).floor_div(minutes_per_day))
}

// `idle_minutes` is the total for all the visits. It's stored, since the planner often asks for it.
pub data Run { crew: Crew, visits: List<Visit>, returns: Int, idle_minutes: Int }

pub fn Run.stops(self) -> List<Stop> { @visits.map(visit => visit.stop) }
pub fn Run.flag_count(self) -> Int { @visits.count(visit => visit.is_flagged()) }

pub fn Run.repair_count(self) -> Int { @visits.count(visit => visit.stop.is_repair()) }
pub fn Run.kg(self) -> Int { @visits.sum(visit => visit.stop.kg()) }

// The run's length, without the waits before the crew sets out for a stop.
pub fn Run.busy_minutes(self) -> Int { @returns - @crew.shift.from - @idle_minutes }

pub fn Run.drive_minutes(self) -> Int {
  @busy_minutes() - @visits.sum(visit => visit.ends() - visit.arrival.time)
}

fn Visit.is_behind(self, minute: Int) -> Bool { @stop.is_repaired() or @sets_out() < minute }

// How many stops the crew has left behind it, going by what's ticked off and what it has set out
// for before this minute. Nothing can be added among those.
pub fn Run.stops_behind(self, minute: RunMinute = any_time) -> Size {
  claim result <= @visits.size and (result == 0 or @visits[result - 1].is_behind(minute))
  claim every i in result..@visits.size {
    not @visits[i].stop.is_repaired() and @visits[i].sets_out() >= minute
  }

  if @visits.find_last_where(visit => visit.is_behind(minute)) is some(last) { last + 1 } else { 0 }
}

// The stop where the mix would run out or get too cold. One that's been ticked off evidently
// didn't.
pub fn Run.first_bad_mix(self) -> Size? {
  claim run_spec.has_good_mix(self, result else @visits.size)
  claim if result is some(bad) {
    bad < @visits.size and not run_spec.has_good_mix(self, bad + 1)
  }

  @visits.find_where(visit => visit.has_bad_mix() and not visit.stop.is_repaired())
}

// How the day would go with one stop more.
pub fn Run.with_stop(self, index: Size, stop: Stop, city: City) -> Run {
  claim result.visits.size == @visits.size + 1
  claim run_spec.is_with_stop(self, result, index, stop, city)

  var stops = @stops()
  stops.insert(index, stop)
  estimate(stops, @crew, city)
}

pub fn estimate(stops: [Stop], crew: Crew, city: City) -> Run {
  claim result.crew == crew and result.visits.size == stops.size
  claim every i in 0..stops.size { result.visits[i].stop == stops[i] }
  claim run_spec.stops_of(result) == stops and run_spec.is_estimate(result, city)
  claim every i in 0..stops.size { run_spec.has_exact_mix_flags(result.visits, i, crew) }
  claim every visit in result.visits { run_spec.has_exact_lane_flag(visit, city) }
  claim every visit in result.visits { visit.ends() > crew.shift.from }

  // No crew is kept past its shift without a flag to say so.
  claim result.returns <= crew.shift.end() or (any visit in result.visits { visit.is_overtime })

  var truck = setting_out(crew, city), visits = List<Visit>()
  for stop in stops {
    // Each visit carries on from the last, and `load_before` gets the flags from that by induction.
    invariant run_spec.is_chained(visits, crew, city)
    invariant truck == run_spec.truck_before(visits, visits.size, crew, city)

    visit = make_visit(truck, stop, crew, city)
    truck = visit.departure
    visits.push(visit)
  }

  prove every i in 0..stops.size { run_spec.has_exact_mix_flags(visits, i, crew) } by {
    run_spec.load_before(visits, i, crew, city)
  }

  idle_minutes = visits.sum(visit => visit.idle_minutes())
  Run { crew, visits, returns: truck.driven_to(city.plant, city).time, idle_minutes }
}

// A crew leaves the plant with a fresh load as its shift begins.
fn setting_out(crew: Crew, city: City) -> Truck {
  Truck { corner: city.plant, time: crew.shift.from, load: crew.fresh_load(crew.shift.from) }
}

fn Truck.driven_to(self, corner: Corner, city: City, not_before: Int = 0) -> Truck {
  Truck { corner, time: max(@time, not_before) + city.drive_minutes(@corner, corner), load: @load }
}

fn make_visit(truck: Truck, stop: Stop, crew: Crew, city: City) -> Visit {
  claim result.stop == stop and run_spec.follows(truck, result, crew, city)

  match stop.work {
    :repair(job) => repair(truck, stop, job, crew, city)
    :refill(kind) => refill(truck, stop, kind, crew, city)
  }
}

fn repair(truck: Truck, stop: Stop, job: Job, crew: Crew, city: City) -> Visit {
  arrival = truck.driven_to(job.place().corner, city, not_before: stop.not_before)
  var starts = arrival.time
  if stop.waits_for_lane {
    starts = first_clear_start(city.keep_open, job, starts) else starts
  }

  ends = starts + job.minutes() + stop.held_minutes
  Visit {
    stop,
    free_from: truck.time,
    arrival,
    starts,
    departure: Truck { ..arrival, time: ends, load: arrival.load.after_laying(job.kg()) },
    is_short: job.kg() > arrival.load.kg,
    is_cold: ends > arrival.load.hot_until,
    broken_rule: broken_rule(city.keep_open, job, starts, ends),
    is_overtime: ends + city.drive_minutes(arrival.corner, city.plant) > crew.shift.end(),
  }
}

fn refill(truck: Truck, stop: Stop, kind: Refill, crew: Crew, city: City) -> Visit {
  arrival = truck.driven_to(city.plant, city, not_before: stop.not_before)
  ends = arrival.time + city.refill_minutes(kind)
  Visit {
    stop,
    free_from: truck.time,
    arrival,
    starts: arrival.time,
    departure: Truck { ..arrival, time: ends, load: arrival.load.refilled(kind, crew, ends) },
    is_overtime: ends > crew.shift.end(),
  }
}
