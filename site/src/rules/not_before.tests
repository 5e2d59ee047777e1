// Which stops have a not-before time, and how long it lasts.
import json
import ./drawn { DrawnWeek, Edits, apply }
import ./fixtures { ana_on, march, report, sheet_of }
import ./sheet { Sheet }
import ./stops { Slot }

fn not_befores(sheet: Sheet) -> List<Int> {
  sheet.stops.sorted_by(stop => stop.id).map(stop => Int(stop.not_before))
}

// Two repairs and a refill were added to today's run at 10:00, 11:00 and 12:00. A third repair
// waits.
fn added_late() -> Sheet {
  var sheet = sheet_of([report(1), report(2), report(3)])
  sheet.move_stop(1, ana_on(1), not_before: 600)
  sheet.move_stop(2, ana_on(1), not_before: 660)
  sheet.add_refill(:fresh, ana_on(1), not_before: 720)
  sheet
}

test "a not-before time stays for just as long as its stop is in that run" {
  var sheet = added_late()
  sheet.move_stop(4, ana_on(1), ahead_of: 1)
  sheet.set_refill(4, :top_up)
  sheet.correct_report(1, report(1, at: "C3"))
  sheet.set_repaired(2, march(1))
  expect not_befores(sheet) == [600, 660, 0, 720]
  sheet.move_stop(4, ana_on(2))
  expect not_befores(sheet) == [600, 660, 0, 0]
  sheet.remove_crew(1)
  expect not_befores(sheet) == [0, 660, 0]
}

test "a merged job has the not-before time of its place, and a report that's split off has none" {
  var sheet = added_late()
  sheet.merge_into(2, 1)
  expect not_befores(sheet) == [660, 0, 720]
  sheet.split_off(2, 2)
  expect not_befores(sheet) == [660, 0, 720, 0]
}

test "a sheet isn't read if a not-before time is out of range, or on a repair that's waiting" {
  text = json.encode(added_late())
  expect json.try_decode<Sheet>(text) == added_late()
  (sound, damaged) = each((600, 2880), (600, -1), (0, 600))
  changed = text.replace(`"not_before":` + "{sound}", `"not_before":` + "{damaged}")
  expect json.try_decode<Sheet>(changed) is none
}

test "whatever is done and whenever, a not-before time lasts just while its stop stays in its run" (
  drawn: DrawnWeek,
  edits: Edits,
) {
  set_time_limit(120s)
  var sheet = drawn.week(), now = drawn.now()
  for crew in 1..=3 {
    stop = sheet.waiting().first() else break
    sheet.move_stop(stop.id, Slot { crew, day: march(crew) }, not_before: 450)
  }

  for change in edits {
    before = copy sheet
    apply(edit sheet, edit now, change)
    for stop in sheet.stops {
      stayed = before.stops.first_where(other => other.id == stop.id and other.slot == stop.slot)
      given = if change is :fill_day(_) and stop.slot is some(slot) and sheet.has_begun(slot, now) {
        now.minute_of(slot.day)
      } else {
        0
      }

      expect stop.not_before == (stayed.map(one => Int(one.not_before)) else given)
    }
  }
}
