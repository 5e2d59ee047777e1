// Slots waiting repairs into a day's runs, one at a time. Its plans may not be the shortest.
import time { Date }
import ./city { City }
import ./refills { best_fit }
import ./runs { Run, estimate }
import ./sheet { Sheet }
import ./stops { Slot, Stop }

// The run with this repair added where it takes the least time, along with a refill or a wait if it
// needs one. It's none unless the whole run is then free of flags.
pub fn with_repair(run: Run, stop: Stop, day: Date, city: City) -> Run? {
  claim if result is some(longer) {
    every visit in longer.visits { not visit.is_flagged() }
  }

  var best: Run? = none
  for plain in insertions(run, stop, city) {
    // A refill only adds time, so none of the rest can do better.
    if plain.returns > run.crew.shift.end()
        or (best is some(found) and found.returns <= plain.returns) {
      break
    }

    tried = if best_fit(plain, city) is some(fit) { fit.run } else { plain }
    if tried.visits.any(visit => visit.is_flagged()) { continue }
    if others_late(tried, stop, day) > others_late(run, stop, day) { continue }
    if best is some(found) and found.returns <= tried.returns { continue }
    best = tried
  }

  best
}

// The run with the repair at each place in turn, quickest first.
fn insertions(run: Run, stop: Stop, city: City) -> List<Run> {
  var runs = List<Run>()
  for index in run.stops_behind()..=run.visits.size {
    var stops = run.stops()
    stops.insert(index, Stop { ..stop, waits_for_lane: false })
    var tried = estimate(stops, run.crew, city)
    if tried.visits[index].broken_rule is not none {
      stops[index].waits_for_lane = true
      tried = estimate(stops, run.crew, city)
    }

    runs.push(tried)
  }

  runs.sort_by(tried => tried.returns)
  runs
}

// On a night shift, a delay can push another repair past midnight, and so past its date.
fn others_late(run: Run, added: Stop, day: Date) -> Int {
  run.visits.count(visit => {
    visit.stop.id != added.id
      and visit.stop.work is :repair(job)
      and visit.end_day(day) > job.promised()
  })
}

// Gives a waiting repair to the crew that it costs the least time. Returns false if none has room.
pub fn slot_in(edit sheet: Sheet, id: Int, day: Date) -> Bool {
  stop = sheet.stop(id) else return false
  if not stop.is_waiting() { return false }
  offers = sheet.runs_on(day).filter_map(run => {
    longer = try with_repair(run, stop, day, sheet.city)
    (longer.returns - run.returns, longer)
  })

  (_, best) = offers.min_by(offer => offer.0) else return false
  adopt(edit sheet, best, day)
  true
}

fn adopt(edit sheet: Sheet, run: Run, day: Date) {
  slot = Slot { crew: run.crew.id, day }
  for stop in run.stops() {
    if stop.work is :refill(kind) and stop.slot is none {
      sheet.add_refill(kind, slot)
    } else {
      sheet.move_stop(stop.id, slot)
      sheet.set_waits_for_lane(stop.id, stop.waits_for_lane)
    }
  }
}

// Slots in all that fit, with the earliest promise first, and returns how many did.
pub fn fill_day(edit sheet: Sheet, day: Date) -> Int {
  var count = 0
  for stop in sheet.waiting() {
    if slot_in(edit sheet, stop.id, day) { count += 1 }
  }

  count
}
