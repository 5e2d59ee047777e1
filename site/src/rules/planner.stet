// Slots waiting repairs into a day's runs, one at a time. Its plans may not be the shortest.
import time { Date }
import ./city { City }
import ./planner_spec { is_plan_for }
import ./refills { best_fit }
import ./runs { Run, estimate }
import ./sheet { Sheet }
import ./stops { Slot, Stop }
import ./trucks { Refill }

// `run` is how the day would go with a repair inserted at `index`, and then any refill at its own.
pub data Plan { index: Size, waits_for_lane: Bool, refill: (Size, Refill)? = none, run: Run }

// Adds this repair to the run where it takes the least time, along with a refill or a wait if it
// needs one. It's none unless the whole run is then free of flags.
pub fn with_repair(run: Run, stop: Stop, day: Date, city: City) -> Plan? {
  claim if result is some(plan) {
    every visit in plan.run.visits { not visit.is_flagged() }
  }

  claim if result is some(plan) { is_plan_for(plan, run, stop, city) }

  var best: Plan? = none
  for plain in insertions(run, stop, city) {
    // A refill only adds time, so none of the rest can do better.
    if plain.run.returns > run.crew.shift.end()
        or (best is some(found) and found.run.returns <= plain.run.returns) {
      break
    }

    tried = if best_fit(plain.run, city) is some(fit) {
      Plan { ..plain, refill: (fit.index, fit.kind), run: fit.run }
    } else {
      plain
    }

    if tried.run.visits.any(visit => visit.is_flagged()) { continue }
    if others_late(tried.run, stop, day) > others_late(run, stop, day) { continue }
    if best is some(found) and found.run.returns <= tried.run.returns { continue }
    best = tried
  }

  best
}

// The run with the repair at each place in turn, quickest first.
fn insertions(run: Run, stop: Stop, city: City) -> List<Plan> {
  claim every plan in result { plan.refill is none and is_plan_for(plan, run, stop, city) }

  var plans = List<Plan>()
  for index in run.stops_behind()..=run.visits.size {
    plan = insertion(run, stop, index, false, city)
    is_blocked = plan.run.visits[index].broken_rule is not none
    plans.push(if is_blocked { insertion(run, stop, index, true, city) } else { plan })
  }

  plans.sort_by(plan => plan.run.returns)
  plans
}

fn insertion(run: Run, stop: Stop, index: Size, waits_for_lane: Bool, city: City) -> Plan {
  claim result.refill is none
  claim if index >= run.stops_behind() { is_plan_for(result, run, stop, city) }

  var stops = run.stops()
  stops.insert(index, Stop { ..stop, waits_for_lane })
  Plan { index, waits_for_lane, run: estimate(stops, run.crew, city) }
}

// On a night shift, a delay can push another repair past midnight, and so past its date.
fn others_late(run: Run, added: Stop, day: Date) -> Int {
  run.visits.count(visit => {
    visit.stop.id != added.id
      and visit.stop.work is :repair(job)
      and visit.end_day(day) > job.promised()
  })
}

// Gives a waiting repair to the crew that it costs the least time. Returns false if none has room.
pub fn slot_in(edit sheet: Sheet, id: Int, day: Date) -> Bool {
  stop = sheet.stop(id) else return false
  if not stop.is_waiting() { return false }
  offers = sheet.runs_on(day).filter_map(run => {
    plan = try with_repair(run, stop, day, sheet.city)
    (plan.run.returns - run.returns, plan)
  })

  (_, best) = offers.min_by(offer => offer.0) else return false
  adopt(edit sheet, id, best, day)
  true
}

fn adopt(edit sheet: Sheet, id: Int, plan: Plan, day: Date) {
  slot = Slot { crew: plan.run.crew.id, day }
  sheet.set_waits_for_lane(id, plan.waits_for_lane)
  sheet.move_stop(id, slot, before: id_at(sheet, slot, plan.index))
  if plan.refill is some((index, kind)) {
    sheet.add_refill(kind, slot, before: id_at(sheet, slot, index))
  }
}

fn id_at(sheet: Sheet, slot: Slot, index: Size) -> Int? {
  sheet.stops.filter(stop => stop.slot == slot).get(index)?.id
}

// Slots in all that fit, with the earliest promise first, and returns how many did.
pub fn fill_day(edit sheet: Sheet, day: Date) -> Int {
  var count = 0
  for stop in sheet.waiting() {
    if slot_in(edit sheet, stop.id, day) { count += 1 }
  }

  count
}
