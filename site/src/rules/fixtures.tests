// Short ways to build the values that the tests use.
import time { Date }
import ./calendar { Calendar }
import ./city { City }
import ./grid { Along, Corner, Place }
import ./hours { Hours, Now, days_after }
import ./jobs { Depth, Job, Report }
import ./promises { review }
import ./sheet { Sheet }
import ./stops { Slot, Stop }
import ./trucks { Crew, Refill }

pub fn corner(code: Str) -> Corner { Corner.parse(code) else panic("that's on the grid") }

pub fn march(day: Int) -> Date { Date.of(2027, 3, day) else panic("that's a day in March") }

// It's 06:00, an hour before Ana sets out.
pub fn early(day: Int) -> Now { Now { day: march(day), minute: 360 } }

pub fn noon(day: Int) -> Now { Now { day: march(day), minute: 720 } }

// The hole is a meter across, so each centimeter of depth takes 24 kg and 3 minutes. At the usual
// depth that's 240 kg, and 42 minutes with the setting up.
pub fn report(
  number: Int,
  at: Str = "A1",
  depth_cm: Depth = 10,
  due: Int = 10,
  along: Along = :street,
) -> Report {
  place = Place { corner: corner(at), along }
  Report { number, place, width_cm: 100, depth_cm, promised: march(due) }
}

// The plant is at A1. A block takes 2 minutes, a fresh load 20 and a top-up 10.
pub const town = City { plant: Corner { street: 1, avenue: 1 } }

// This crew works from 07:00, which is minute 420, to 15:00.
pub const ana = Crew {
  id: 1,
  name: "Ana",
  capacity_kg: 500,
  hot_minutes: 180,
  shift: Hours { from: 420, to: 900 },
}

// The same crew, from Monday to Friday. March 1 is a Monday.
pub fn weekday_ana() -> Crew {
  Crew { ..ana, calendar: Calendar { weekdays: [1, 2, 3, 4, 5] } }
}

// Bo works only on Fridays, from 23:30 to 05:00.
pub fn friday_night_bo() -> Crew {
  Crew {
    ..ana,
    name: "Bo",
    shift: Hours { from: 1410, to: 300 },
    calendar: Calendar { weekdays: [5] },
  }
}

// Cy carries 600 kg, and works only on Thursdays.
pub fn thursday_cy() -> Crew {
  Crew { ..ana, name: "Cy", capacity_kg: 600, calendar: Calendar { weekdays: [4] } }
}

pub fn repair_at(id: Int, at: Str, depth_cm: Depth = 10) -> Stop {
  Stop { id, work: :repair(Job(report(id, at: at, depth_cm: depth_cm))) }
}

pub fn plant_stop(kind: Refill) -> Stop { Stop { id: 0, work: :refill(kind) } }

// A sheet for `town`, with Ana's crew. Each report's stop has the report's position as its id.
pub fn sheet_of(reports: [Report]) -> Sheet {
  var sheet = Sheet(town)
  sheet.add_crew(ana)
  for each_report in reports { sheet.add_report(each_report) }
  sheet
}

// The same, but Ana has the weekends off.
pub fn weekday_sheet(reports: [Report]) -> Sheet {
  var sheet = sheet_of(reports)
  sheet.save_crew(weekday_ana())
  sheet
}

// Ana has time for one hole each weekday. Five are waiting, of which the first is overdue.
pub fn one_a_day() -> Sheet {
  var sheet = sheet_of([
    Report { ..report(1, at: "A2"), promised: days_after(march(1), -3) },
    report(2, at: "A5", due: 2),
    report(3, at: "C1", due: 2),
    report(4, at: "E1", due: 3),
    report(5, at: "C3", due: 20),
  ])
  sheet.save_crew(Crew { ..weekday_ana(), shift: Hours { from: 420, to: 480 } })
  sheet
}

pub fn ana_on(day: Int) -> Slot { Slot { crew: 1, day: march(day) } }

// The ids of Ana's stops on a day in March.
pub fn run_ids(sheet: Sheet, day: Int) -> List<Int> {
  sheet.run(ana, march(day)).stops().map(stop => stop.id)
}

pub fn waiting_ids(sheet: Sheet) -> List<Int> { sheet.waiting().map(stop => stop.id) }

// The ids of the repairs that are planned in time.
pub fn kept_ids(sheet: Sheet, now: Now) -> List<Int> {
  review(sheet, now).filter(promise => promise.verdict == :kept).map(promise => promise.stop.id)
}
