// Slots waiting repairs into a day's runs, one at a time. Its plans may not be the shortest.
import time { Date }
import ./city { City }
import ./hours { Now }
import ./past_spec { has_same_past, spares_the_past }
import ./planner_spec {
  adds_to, changes_one_run, ends_late, is_plan_for, is_ready_to_add, is_within, keeps_dates,
  only_fills, spares_begun_runs, spares_runs_off_or_over,
}
import ./refills { all_fits }
import ./run_spec { has_same_work, is_estimate, is_repaired_or_unflagged, stops_of }
import ./runs { Run, Visit }
import ./sheet { Sheet }
import ./sheet_spec { has_begun, in_run, inserted, is_to_be_driven, minute_of, sent_back }
import ./stops { Slot, Stop, any_time }
import ./trucks { Refill }

// `run` is how the day would go with `repair` inserted at `index`, and then any refill at its own.
// The refill shares the repair's not-before time.
pub data Plan { index: Size, repair: Stop, refill: (Size, Refill)? = none, run: Run }

// The repair's own visit, which a refill ahead of it puts one place later.
fn Plan.visit(self) -> read Visit {
  claim every stops: List<Stop> {
    if adds_to(self, stops) { result.stop == @repair }
  }

  @run.visits[if @refill is some((index, _)) and index <= @index { @index + 1 } else { @index }]
}

// Plans are compared by whether the repair would miss its date, and then by the minutes that it
// adds. A crew that has been idle until now is no worse a choice for that.
fn Plan.cost(self, before: Run, day: Date) -> (Bool, Int) {
  (is_late(@visit(), day), @run.busy_minutes() - before.busy_minutes())
}

fn Plan.is_blocked(self) -> Bool { @visit().broken_rule is not none }

// Adds this repair to the run where it costs the least, along with a refill or a wait if it needs
// one. It's none unless the whole run is then free of flags, apart from its ticked-off repairs.
pub fn with_repair(run: Run, repair: Stop, day: Date, city: City) -> Plan? {
  claim if result is some(plan) {
    every visit in plan.run.visits { visit.stop.is_repaired() or not visit.is_flagged() }
  }

  claim if result is some(plan) {
    is_plan_for(plan, run, repair, city) and keeps_dates(run, plan.run, day)
  }

  var best: Plan? = none
  for plain in insertions(run, repair, city).sorted_by(plan => plan.cost(run, day)) {
    // A refill only adds time, so it can't shorten the day, or lower the cost of any of the rest.
    if plain.run.returns > run.crew.shift.end() { continue }
    if best is some(found) and found.cost(run, day) <= plain.cost(run, day) { break }

    var plans = with_refills(plain, city)

    // A refill can delay the repair into its road's hours.
    if not plain.repair.waits_for_lane and plans.any(plan => plan.is_blocked()) {
      plans += with_refills(insertion(run, repair, plain.index, city, waits_for_lane: true), city)
    }

    for tried in plans {
      invariant if best is some(plan) { is_plan_for(plan, run, repair, city) }

      if tried.run.visits.any(visit => visit.is_flagged() and not visit.stop.is_repaired()) {
        continue
      }

      if makes_one_late(run, tried.run, day) { continue }
      if best is some(found) and found.cost(run, day) <= tried.cost(run, day) { continue }
      best = tried
    }
  }

  best
}

// The plan as it is, and with each refill that gets it past the stop where its mix gives out.
fn with_refills(plain: Plan, city: City) -> List<Plan> {
  claim every plan in result { plan.repair == plain.repair }
  claim every run: Run {
    every repair: Stop {
      if plain.refill is none and is_plan_for(plain, run, repair, city) {
        every plan in result { is_plan_for(plan, run, repair, city) }
      }
    }
  }

  not_before = plain.repair.not_before
  fits = all_fits(plain.run, not_before, city)
  prove every fit in fits {
    if is_estimate(plain.run, city) { has_same_past(plain.run, fit.run, not_before, city) }
  } by {
    if is_estimate(plain.run, city) {
      spec refill = Stop.proposed_refill(fit.kind, not_before)
      past_spec.insertion_keeps_past(plain.run, fit.run, fit.index, refill, city)
    }
  }

  [plain] + fits.map(fit => Plan { ..plain, refill: (fit.index, fit.kind), run: fit.run })
}

// The run with the repair at each place in turn.
fn insertions(run: Run, repair: Stop, city: City) -> List<Plan> {
  claim every plan in result { plan.refill is none and is_plan_for(plan, run, repair, city) }
  claim every plan in result { plan.index >= run.stops_behind(minute: repair.not_before) }

  var plans = List<Plan>()
  for index in run.stops_behind(minute: repair.not_before)..=run.visits.size {
    plan = insertion(run, repair, index, city)
    plans.push(
      if plan.is_blocked() {
        insertion(run, repair, index, city, waits_for_lane: true)
      } else {
        plan
      }
    )
  }

  plans
}

fn insertion(
  run: Run,
  repair: Stop,
  index: Size,
  city: City,
  waits_for_lane: Bool = false,
) -> Plan {
  spec is_still_ahead = index >= run.stops_behind(minute: repair.not_before)
  claim result.refill is none and result.index == index
  claim result.repair == Stop { ..repair, waits_for_lane }
  claim if is_still_ahead { is_plan_for(result, run, repair, city) }

  added = Stop { ..repair, waits_for_lane }
  longer = run.with_stop(index, added, city)
  proof if is_estimate(run, city) and is_still_ahead {
    past_spec.insertion_keeps_past(run, longer, index, added, city)
  }

  Plan { index, repair: added, run: longer }
}

// On a night shift, a delay can push another repair past midnight, and so past its date.
fn makes_one_late(run: Run, longer: Run, day: Date) -> Bool {
  claim result == not keeps_dates(run, longer, day)

  longer.visits.any(
    after => is_late(after, day)
      and run.visits.any(before => before.stop.work == after.stop.work and not is_late(before, day))
  )
}

fn is_late(visit: Visit, day: Date) -> Bool {
  claim result == ends_late(visit, day)

  visit.stop.work is :repair(job) and visit.end_day(day) > job.promised()
}

// Planning the week asks more of a place than filling a day does.
pub data Terms { spares_begun_runs: Bool = false, must_meet_date: Bool = false }

// Gives a waiting repair to the crew that it costs the least, of those that are working and whose
// shifts haven't ended. Returns false if none has room.
pub fn slot_in(edit sheet: Sheet, id: Int, day: Date, now: Now, terms: Terms = Terms {}) -> Bool {
  claim if not result { identical(sheet, old sheet) }
  claim if result {
    old sheet.stop(id)?.is_waiting() == true
      and (any crew in sheet.crews { sheet.stop(id)?.slot == Slot { crew: crew.id, day } })
  }

  claim only_fills(old sheet, sheet, day)
  claim spares_runs_off_or_over(old sheet, sheet, now)
  claim spares_the_past(old sheet, sheet, day, now)

  // The runs could be timed as they were, which `fill_day` needs to chain the claim above.
  claim if result {
    every crew in sheet.crews { (old sheet).run(crew, day) returns _ }
  }

  claim if terms.spares_begun_runs { spares_begun_runs(old sheet, sheet, now) }

  stop = sheet.stop(id) else return false
  if not stop.is_waiting() { return false }
  runs = sheet.runs_on(day)
  best = best_plan(runs, stop, day, sheet, now, terms) else return false
  slot = Slot { crew: best.run.crew.id, day }
  adopt(edit sheet, best, slot)

  // The sheet's run has the plan's work, so what was checked on the plan holds for it.
  spec filled = in_run(sheet.stops, slot)
  proof planner_spec.sound_as_checked(best.run, filled, sheet.city)
  proof planner_spec.in_time_as_checked(runs, best.run, filled, sheet.city, day)
  proof if (old sheet).run(best.run.crew, day) returns known {
    past_spec.spared_as_checked(old sheet, sheet, known, best.run, day, now)
  }

  true
}

// Which runs may be added to.
fn may_add_to(slot: Slot, sheet: Sheet, now: Now, terms: Terms) -> Bool {
  claim result
    == (is_to_be_driven(slot, sheet.crews, now)
      and not (terms.spares_begun_runs and has_begun(slot, sheet.crews, now)))

  if sheet.is_off(slot) or sheet.is_over(slot, now) { return false }
  not (terms.spares_begun_runs and sheet.has_begun(slot, now))
}

// A waiting repair as it would join this run. If the shift is under way, that's from now.
fn joining(stop: Stop, slot: Slot, sheet: Sheet, now: Now) -> Stop {
  not_before = if sheet.has_begun(slot, now) { now.minute_of(slot.day) } else { any_time }
  Stop { ..stop, slot, not_before }
}

// The cheapest plan of any run's, unless it misses a date that has to be met.
fn best_plan(runs: [Run], stop: Stop, day: Date, sheet: Sheet, now: Now, terms: Terms) -> Plan? {
  claim if result is some(plan) {
    slot = Slot { crew: plan.run.crew.id, day }
    not_before = if has_begun(slot, sheet.crews, now) { minute_of(day, now) } else { any_time }
    is_to_be_driven(slot, sheet.crews, now)
      and not (terms.spares_begun_runs and has_begun(slot, sheet.crews, now))
      and plan.repair.not_before == not_before
  }

  claim if result is some(plan) {
    repair = Stop {
      ..stop,
      slot: Slot { crew: plan.run.crew.id, day },
      not_before: plan.repair.not_before,
    }

    (every visit in plan.run.visits { is_repaired_or_unflagged(visit) })
      and (any run in runs {
        is_plan_for(plan, run, repair, sheet.city) and keeps_dates(run, plan.run, day)
      })
  }

  offers = runs.filter_map(run => {
    slot = Slot { crew: run.crew.id, day }
    if not may_add_to(slot, sheet, now, terms) { return none }
    plan = try with_repair(run, joining(stop, slot, sheet, now), day, sheet.city)
    (plan.cost(run, day), plan)
  })

  ((misses_date, _), best) = try offers.min_by(offer => offer.0)
  if misses_date and terms.must_meet_date { none } else { best }
}

// Makes the plan's additions on the sheet, where its refill gets an id.
fn adopt(edit sheet: Sheet, plan: Plan, slot: Slot) {
  proved require is_ready_to_add(plan.repair, slot, sheet)
  proved require adds_to(plan, in_run(sheet.stops, slot))
  claim has_same_work(in_run(sheet.stops, slot), stops_of(plan.run))
  claim is_within(in_run(old sheet.stops, slot), in_run(sheet.stops, slot))
  claim changes_one_run(old sheet, sheet, slot) and sheet.stops.has(plan.repair)

  spec before = in_run(sheet.stops, slot)
  add_repair(edit sheet, plan.repair, slot, plan.index)
  proof planner_spec.within_inserted(before, plan.index, plan.repair)
  if plan.refill is some((index, kind)) {
    spec plain = in_run(sheet.stops, slot)
    next = id_at(sheet, slot, index)
    sheet.add_refill(kind, slot, ahead_of: next, not_before: plan.repair.not_before)
    spec refilled = in_run(sheet.stops, slot)
    prove refilled == inserted(plain, index, refilled[index])
    proof planner_spec.within_inserted(plain, index, refilled[index])
    proof planner_spec.within_both(before, plain, refilled)
  }
}

fn add_repair(edit sheet: Sheet, repair: Stop, slot: Slot, index: Size) {
  proved require is_ready_to_add(repair, slot, sheet) and index <= in_run(sheet.stops, slot).size
  claim in_run(sheet.stops, slot) == inserted(in_run(old sheet.stops, slot), index, repair)
  claim changes_one_run(old sheet, sheet, slot) and sheet.stops.has(repair)

  sheet.set_waits_for_lane(repair.id, repair.waits_for_lane)
  prove sheet.stops.has(sent_back(repair))

  proof sheet_spec.run_without(sheet.stops, repair.id, slot)
  sheet.move_stop(
    repair.id,
    slot,
    ahead_of: id_at(sheet, slot, index),
    not_before: repair.not_before,
  )
}

fn id_at(sheet: Sheet, slot: Slot, index: Size) -> Int? {
  claim result == in_run(sheet.stops, slot).get(index)?.id

  sheet.stops.filter(stop => stop.slot == slot).get(index)?.id
}

// Slots in all that fit, with the earliest promise first, and returns how many did.
pub fn fill_day(edit sheet: Sheet, day: Date, now: Now) -> Int {
  claim only_fills(old sheet, sheet, day)
  claim spares_runs_off_or_over(old sheet, sheet, now)
  claim spares_the_past(old sheet, sheet, day, now)

  // A crew that's given more work gets a job sheet with no flag on what's left to do.
  claim every crew in sheet.crews {
    slot = Slot { crew: crew.id, day }
    if sheet.run(crew, day) returns run {
      stops_of(run) == in_run(old sheet.stops, slot)
        or (every visit in run.visits { is_repaired_or_unflagged(visit) })
    }
  }

  var count = 0
  for stop in sheet.waiting() {
    // Each repair only fills the day, and so do any number of them.
    invariant only_fills(old sheet, sheet, day) and spares_runs_off_or_over(old sheet, sheet, now)

    // None of them changes the day up to now.
    invariant spares_the_past(old sheet, sheet, day, now)

    spec before = sheet
    if slot_in(edit sheet, stop.id, day, now) { count += 1 }
    proof planner_spec.fills_add_up(old sheet, before, sheet, day)
    proof if not identical(sheet, before) {
      past_spec.spares_add_up(old sheet, before, sheet, day, now)
    }
  }

  count
}
