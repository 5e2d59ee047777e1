// Ticking a repair off once it's been made, and taking that back.
import time { Date }
import ./days_off { send_back }
import ./hours { Now }
import ./sheet { Sheet }
import ./sheet_spec { all_but, keeps_repaired, keeps_reports, respects_days_off }
import ./stops { Stop }

// Records that a repair was made when its run planned it. A run that's still to come has made none.
pub fn tick_off(edit sheet: Sheet, id: Int, today: Date) {
  // No other repair is ticked off, nor one whose run is still to come, and none for a later day.
  claim sheet.stops.size == old sheet.stops.size
  claim every i, before in old sheet.stops {
    sheet.stops[i] == before
      or (before.id == id
        and before.slot is some(slot)
        and sheet.stops[i].repaired_on is some(day)
        and slot.day <= day <= today
        and sheet.stops[i] == Stop { ..before, repaired_on: day })
  }

  claim every now: Now {
    if respects_days_off(old sheet.stops, old sheet.crews, now) {
      respects_days_off(sheet.stops, sheet.crews, now)
    }
  }

  stop = sheet.stop(id) else return
  (some(slot), some(visit)) = (stop.slot, sheet.planned_visit(stop)) else return
  if slot.day <= today {
    sheet.set_repaired(id, [visit.end_day(slot.day), today].min())
  }
}

// On a day off the repair can't stay in its run. Returns how many repairs went back to waiting.
pub fn untick(edit sheet: Sheet, id: Int, now: Now) -> Int {
  claim respects_days_off(sheet.stops, sheet.crews, now)
  claim keeps_reports(old sheet.stops, sheet.stops)
  claim keeps_repaired(all_but(old sheet.stops, id), sheet.stops)

  sheet.set_repaired(id, none)
  send_back(edit sheet, now)
}
