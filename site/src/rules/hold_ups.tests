// Which repairs can be held up, what that changes, and how long it lasts.
import json
import ./drawn { DrawnSheet, DrawnWeek, Edits, apply }
import ./fixtures { ana_on, march, report, sheet_of }
import ./sheet { Sheet }
import ./stops { HeldMinutes }

fn hold_ups(sheet: Sheet) -> List<Int> {
  sheet.stops.sorted_by(stop => stop.id).map(stop => Int(stop.held_minutes))
}

test "a waiting repair, a ticked-off one and a refill can't be held up" {
  var sheet = sheet_of([report(1), report(2), report(3)])
  for id in 2..=3 { sheet.move_stop(id, ana_on(1)) }
  sheet.set_repaired(2, march(1))
  sheet.add_refill(:top_up, ana_on(1))
  for id in 1..=5 { sheet.set_hold_up(id, 30) }
  expect hold_ups(sheet) == [0, 0, 30, 0]
}

test "a hold-up outlasts a correction and a new stop, and its crew's removal only if it's ticked off" {
  var sheet = sheet_of([report(1), report(2), report(3)])
  for id in 1..=2 {
    sheet.move_stop(id, ana_on(1))
    sheet.set_hold_up(id, id * 10)
  }

  sheet.correct_report(1, report(1, at: "C3", depth_cm: 5))
  sheet.move_stop(3, ana_on(1), ahead_of: 1)
  sheet.set_repaired(2, march(1))
  expect hold_ups(sheet) == [10, 20, 0]
  sheet.remove_crew(1)
  expect hold_ups(sheet) == [0, 20, 0]
}

test "a sheet isn't read if a hold-up is out of range, or on a repair that's waiting" {
  var sheet = sheet_of([report(1), report(2)])
  sheet.move_stop(1, ana_on(1))
  sheet.set_hold_up(1, 240)
  text = json.encode(sheet)
  expect json.try_decode<Sheet>(text) == sheet
  (sound, damaged) = each((240, 241), (240, -1), (0, 30))
  changed = text.replace(`"held_minutes":` + "{sound}", `"held_minutes":` + "{damaged}")
  expect json.try_decode<Sheet>(changed) is none
}

test "a hold-up changes no asphalt or promised date, no earlier stop and no other run" (
  drawn: DrawnSheet,
  minutes: HeldMinutes,
) {
  before = drawn.sheet()
  for held in before.stops {
    var sheet = copy before
    sheet.set_hold_up(held.id, minutes)
    expect sheet.stops.map(stop => stop.work) == before.stops.map(stop => stop.work)
    for day in 1..=2 {
      for crew in sheet.crews {
        (plain, delayed) = (before.run(crew, march(day)), sheet.run(crew, march(day)))
        at = plain.visits.find_where(visit => visit.stop == held) else plain.visits.size
        expect delayed.visits[..at] == plain.visits[..at]
          and (at < plain.visits.size or delayed == plain)
        expect delayed.drive_minutes() == plain.drive_minutes()
        expect delayed.visits.map(visit => visit.departure.load.kg)
          == plain.visits.map(visit => visit.departure.load.kg)
      }
    }
  }
}

test "whatever is done and whenever, a hold-up lasts just while its repair stays in its run" (
  drawn: DrawnWeek,
  edits: Edits,
) {
  set_time_limit(120s)
  var sheet = drawn.week(), now = drawn.now()
  for stop in copy sheet.stops { sheet.set_hold_up(stop.id, stop.id % 20 + 1) }
  for change in edits {
    before = copy sheet
    apply(edit sheet, edit now, change)
    if change is :hold_up(_, _) { continue }
    for stop in sheet.stops {
      stayed = before.stops.first_where(other => other.id == stop.id and other.slot == stop.slot)
      expect stop.held_minutes == (stayed?.held_minutes else 0)
    }
  }
}
