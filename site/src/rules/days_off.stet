// The changes to a crew, which can leave work in a run on its day off. Each sends that work back,
// and returns how many repairs went back to waiting.
import ./hours { Now }
import ./sheet { Sheet }
import ./sheet_spec {
  in_run, is_off, is_over, is_unmade, keeps_repaired, keeps_reports, respects_days_off, sent_back,
}
import ./stops { Slot, Stop }
import ./trucks { Crew }

// Besides the weekdays, a longer shift can reopen a run that was over, and so was left alone.
pub fn save_crew(edit sheet: Sheet, crew: Crew, now: Now) -> Int {
  claim is_sent_back(old sheet.stops, sheet, now, result)
  claim respects_days_off(sheet.stops, sheet.crews, now)
  claim keeps_reports(old sheet.stops, sheet.stops) and keeps_repaired(old sheet.stops, sheet.stops)
  claim if old sheet.crew(crew.id) is not none { sheet.crew(crew.id) == crew }

  sheet.save_crew(crew)
  send_back(edit sheet, now)
}

// Makes one date a working day for a crew, or a day off. A date that has gone can't be switched.
pub fn switch_day(edit sheet: Sheet, slot: Slot, is_working: Bool, now: Now) -> Int {
  claim if slot.day >= now.day and old sheet.crew(slot.crew) is not none {
    is_off(slot, sheet.crews) != is_working
      and is_sent_back(old sheet.stops, sheet, now, result)
      and respects_days_off(sheet.stops, sheet.crews, now)
  } else {
    identical(sheet, old sheet)
  }

  claim every other: Slot {
    other == slot or is_off(other, sheet.crews) == is_off(other, old sheet.crews)
  }

  claim keeps_reports(old sheet.stops, sheet.stops) and keeps_repaired(old sheet.stops, sheet.stops)

  if slot.day < now.day { return 0 }
  var crew = sheet.crew(slot.crew) else return 0
  crew.calendar.switch_day(slot.day, is_working)
  save_crew(edit sheet, crew, now)
}

spec fn is_called_off(slot: Slot?, crews: [Crew], now: Now) -> Bool {
  slot is some(run) and is_off(run, crews) and not is_over(run, crews, now)
}

// The unmade repairs of the runs that are called off are waiting, there were `count` of them, and
// every other run is as it was.
pub spec fn is_sent_back(before: [Stop], sheet: Sheet, now: Now, count: Int) -> Bool {
  count == before.count(stop => is_unmade(stop) and is_called_off(stop.slot, sheet.crews, now))
    and (every stop in before {
      if is_unmade(stop) and is_called_off(stop.slot, sheet.crews, now) {
        sheet.stops.has(sent_back(stop))
      }
    })
    and (every slot: Slot {
      is_called_off(slot, sheet.crews, now) or in_run(sheet.stops, slot) == in_run(before, slot)
    })
}

// Empties the runs that are called off, of all but repaired work and the refills ahead of it.
pub fn send_back(edit sheet: Sheet, now: Now) -> Int {
  claim is_sent_back(old sheet.stops, sheet, now, result) and sheet.crews == old sheet.crews
  claim respects_days_off(sheet.stops, sheet.crews, now)
  claim keeps_reports(old sheet.stops, sheet.stops) and keeps_repaired(old sheet.stops, sheet.stops)

  leaving = sheet.stops.filter(stop => has_to_leave(stop, sheet, now))
  sheet.take_out(stop => leaving.has(stop))
}

// A refill stays if finished work came after it, since that work's times and mix depend on it.
fn has_to_leave(stop: Stop, sheet: Sheet, now: Now) -> Bool {
  slot = stop.slot else return false
  if not sheet.is_off(slot) or sheet.is_over(slot, now) { return false }
  stop.is_repair() or not is_ahead_of_repaired_work(stop, sheet)
}

fn is_ahead_of_repaired_work(stop: Stop, sheet: Sheet) -> Bool {
  at = sheet.stops.find_where(other => other.id == stop.id) else return false
  sheet.stops[at..].any(later => later.slot == stop.slot and later.is_repaired())
}

// A run that's over stays over, so what held at one time holds from then on.
pub proof fn holds_as_time_passes(sheet: Sheet, now: Now, later: Now) {
  require now.day < later.day or (now.day == later.day and now.minute <= later.minute)
  require respects_days_off(sheet.stops, sheet.crews, now)
  claim respects_days_off(sheet.stops, sheet.crews, later)
}
