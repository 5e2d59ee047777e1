// Every edit that a view makes to the saved sheet. Each is one step for Undo.
import csv
import ./desk { change }
import ./example { example_sheet }
import ./rules/city { City }
import ./rules/days_off
import ./rules/duplicates { Pair }
import ./rules/jobs { Report }
import ./rules/lanes { KeepOpen }
import ./rules/merging
import ./rules/planner
import ./rules/report_file { Imported }
import ./rules/stops { HeldMinutes, Slot }
import ./rules/ticking
import ./rules/trucks { Crew, Refill }
import ./rules/week { Tally }

// Returns the id of the report's stop.
pub fn add_report(report: Report) -> Int { change(sheet => sheet.add_report(report)) }

// What came of one file.
pub type ImportResult = imported(Imported) | bad_row(csv.RecordError) | not_csv(csv.ParseError)

pub fn import_reports(text: Str) -> ImportResult {
  change(sheet => {
    imported = report_file.add_to(edit sheet, text) catch e {
      return match e {
        csv.RecordError(error) => ImportResult.bad_row(error)
        csv.ParseError(error) => ImportResult.not_csv(error)
      }
    }

    ImportResult.imported(imported)
  })
}

// Returns true if the report was split off.
pub fn correct_report(id: Int, report: Report) -> Bool {
  change(sheet => sheet.correct_report(id, report))
}

pub fn remove_report(id: Int, number: Int) { change(sheet => sheet.remove_report(id, number)) }
pub fn split_off(id: Int, number: Int) { change(sheet => sheet.split_off(id, number)) }
pub fn keep_apart(pair: Pair) { change(sheet => duplicates.keep_apart(edit sheet, pair)) }

pub fn merge(first: Int, second: Int) {
  now = desk.read_clock()
  change(sheet => merging.merge(edit sheet, first, second, now))
}

pub fn move_stop(id: Int, slot: Slot?, ahead_of: Int? = none) {
  change(sheet => sheet.move_stop(id, slot, ahead_of: ahead_of))
}

pub fn put_off(id: Int) {
  now = desk.read_clock()
  change(sheet => sheet.put_off(id, now))
}

pub fn put_back(ids: [Int]) {
  change(sheet => {
    for id in ids { sheet.move_stop(id, none) }
  })
}

pub fn add_refill(kind: Refill, slot: Slot, ahead_of: Int? = none) {
  change(sheet => sheet.add_refill(kind, slot, ahead_of: ahead_of))
}

pub fn set_refill(id: Int, kind: Refill) { change(sheet => sheet.set_refill(id, kind)) }

pub fn set_waits(id: Int, waits: Bool) { change(sheet => sheet.set_waits_for_lane(id, waits)) }

pub fn set_hold_up(id: Int, minutes: HeldMinutes) {
  change(sheet => sheet.set_hold_up(id, minutes))
}

// The planner works on the day that's shown.
pub fn slot_in(id: Int) -> Bool {
  now = desk.read_clock()
  day = desk.day_to_plan else return false
  change(sheet => planner.slot_in(edit sheet, id, day, now))
}

pub fn fill_day() -> Int {
  now = desk.read_clock()
  day = desk.day_to_plan else return 0
  change(sheet => planner.fill_day(edit sheet, day, now))
}

pub fn plan_week() -> Tally {
  now = desk.read_clock()
  change(sheet => week.plan_week(edit sheet, now))
}

pub fn clear_week() -> Int {
  now = desk.read_clock()
  change(sheet => week.clear_week(edit sheet, now))
}

pub fn tick_off(ids: [Int]) {
  today = desk.today
  change(sheet => {
    for id in ids { ticking.tick_off(edit sheet, id, today) }
  })
}

// This and the next two return how many repairs went back to waiting.
pub fn untick(id: Int) -> Int {
  now = desk.read_clock()
  change(sheet => ticking.untick(edit sheet, id, now))
}

pub fn save_crew(crew: Crew) -> Int {
  now = desk.read_clock()
  change(sheet => days_off.save_crew(edit sheet, crew, now))
}

pub fn switch_day(slot: Slot, is_working: Bool) -> Int {
  now = desk.read_clock()
  change(sheet => days_off.switch_day(edit sheet, slot, is_working, now))
}

pub fn remove_crew(id: Int) { change(sheet => sheet.remove_crew(id)) }

pub fn set_city(city: City) { change(sheet => sheet.city = city) }
pub fn add_lane_hours(rule: KeepOpen) { change(sheet => sheet.city.keep_open.push(rule)) }

pub fn remove_lane_hours(rule: KeepOpen) {
  change(sheet => sheet.city.keep_open.retain(other => other != rule))
}

// Returns how many repairs were forgotten.
pub fn forget_past() -> Int {
  today = desk.today
  change(sheet => sheet.forget_before(today))
}

pub fn clear_reports() { change(sheet => sheet.clear_reports()) }

pub fn load_example() {
  today = desk.today
  change(sheet => sheet = example_sheet(today))
}
