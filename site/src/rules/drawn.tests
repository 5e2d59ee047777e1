// A sheet as a dispatcher might leave it, built from generated edits. There are few crews, days and
// roads, and modest holes, so that edits meet one another and most runs have room for more.
import ./calendar { Calendar, Weekday }
import ./days_off
import ./fixtures { ana, march, noon, report, sheet_of }
import ./grid { Along, Corner, Place }
import ./hours { Hours, MinuteOfDay, Now, days_after, minutes_per_day }
import ./jobs { Report }
import ./lanes { KeepOpen }
import ./merging { merge }
import ./promises { tick_off }
import ./sheet { Sheet }
import ./stops { HeldMinutes, Slot }
import ./trucks { Crew, Refill }

pub type Few = Int where 1 <= it <= 3

// A stop, counted round the sheet's list.
pub type Pick = Int where 0 <= it <= 11

pub data Hole { street: Few, avenue: Few, along: Along, size: Few, due: Few, crew: Few? }

pub type Edit =
  | merge(Pick, Pick)
  | split_off(Pick)
  | move_to(Pick, crew: Few, is_tomorrow: Bool)
  | refill_before(Pick, Refill)
  | wait_for_lane(Pick)
  | hold_up(Pick, HeldMinutes)
  | tick_off(Pick)
  | keep_open(street: Few, Hours)

pub type Holes = List<Hole> where it.size <= 8
pub type Edits = List<Edit> where it.size <= 10

pub data DrawnSheet { holes: Holes, edits: Edits }

// Today is March 1. Ana works by day, the second crew's mix cools fast, and the third works through
// midnight. Each begins with a repair, and two more wait.
pub fn DrawnSheet.sheet(self) -> Sheet {
  var sheet = sheet_of([])
  sheet.add_crew(Crew { ..ana, capacity_kg: 800, hot_minutes: 100 })
  sheet.add_crew(Crew { ..ana, shift: Hours { from: 1380, to: 180 } })
  for crew in [some(1), some(2), some(3), none, none] {
    add_hole(edit sheet, Hole { street: 2, avenue: 2, along: :street, size: 2, due: 1, crew })
  }

  for hole in @holes { add_hole(edit sheet, hole) }
  for change in @edits { apply(edit sheet, change) }
  sheet
}

fn add_hole(edit sheet: Sheet, hole: Hole) {
  place = Place {
    corner: Corner { street: hole.street, avenue: hole.avenue * 4 },
    along: hole.along,
  }

  id = sheet.add_report(Report { ..report(0, depth_cm: hole.size * 4, due: hole.due), place })
  if hole.crew is some(crew) { sheet.move_stop(id, Slot { crew, day: march(1) }) }
}

fn id_of(sheet: Sheet, pick: Pick) -> Int { sheet.stops[pick % sheet.stops.size].id }

fn apply(edit sheet: Sheet, change: Edit) {
  match change {
    :merge(first, second) => merge(edit sheet, id_of(sheet, first), id_of(sheet, second), noon(1))
    :split_off(pick) => if sheet.job(id_of(sheet, pick)) is some(job) {
      sheet.split_off(id_of(sheet, pick), job.number())
    }
    :move_to(pick, crew, is_tomorrow) => sheet.move_stop(id_of(sheet, pick), Slot {
      crew,
      day: march(if is_tomorrow { 2 } else { 1 }),
    })
    :refill_before(pick, kind) => if sheet.stop(id_of(sheet, pick))?.slot is some(slot) {
      sheet.add_refill(kind, slot, before: id_of(sheet, pick))
    }
    :wait_for_lane(pick) => sheet.set_waits_for_lane(id_of(sheet, pick), true)
    :hold_up(pick, minutes) => sheet.set_hold_up(id_of(sheet, pick), minutes)
    :tick_off(pick) => tick_off(edit sheet, id_of(sheet, pick), march(1))
    :keep_open(street, hours) =>
      sheet.city.keep_open.push(KeepOpen { road: :street(street), hours })
  }
}

// How many tens of minutes after 22:00.
pub type Tens = Int where 0 <= it <= 11

// One small truck on a night shift, with little room to spare: a refill, a road's hours and
// midnight all fall within a few stops of one another.
pub data DrawnNight { leaves: Tens, holes: Holes, hours_begin: Tens }

pub fn DrawnNight.sheet(self) -> Sheet {
  var sheet = sheet_of([])
  leaves = 1320 + @leaves * 10
  sheet.save_crew(Crew { ..ana, capacity_kg: 300, shift: Hours { from: leaves, to: 300 } })
  from = (leaves + 60 + @hours_begin * 10) % minutes_per_day
  hours = Hours { from, to: (from + 20) % minutes_per_day }
  sheet.city.keep_open.push(KeepOpen { road: :street(2), hours })
  for crew in [some(1), some(1), none] {
    add_hole(edit sheet, Hole { street: 1, avenue: 1, along: :street, size: 1, due: 1, crew })
  }

  for hole in @holes { add_hole(edit sheet, Hole { ..hole, crew: none }) }
  sheet
}

// Days after today. A promise may be overdue, or after the week.
pub type DaysAway = Int where -1 <= it <= 8

pub type Backlog = List<(Hole, DaysAway)> where it.size <= 12

// The crews of a DrawnSheet, on two weekdays each and with short shifts, so that a week fills up.
pub data DrawnWeek {
  sheet: DrawnSheet,
  weekdays: [(Weekday, Weekday); 3],
  backlog: Backlog,
  minute: MinuteOfDay,
}

pub fn DrawnWeek.now(self) -> Now { Now { day: march(1), minute: @minute } }

pub fn DrawnWeek.week(self) -> Sheet {
  var sheet = @sheet.sheet()
  for i, crew in copy sheet.crews {
    shift = Hours { ..crew.shift, to: (crew.shift.from + 140) % minutes_per_day }
    calendar = Calendar { weekdays: [@weekdays[i].0, @weekdays[i].1] }
    _ = days_off.save_crew(edit sheet, Crew { ..crew, shift, calendar }, @now())
  }

  for (hole, away) in @backlog {
    add_hole(edit sheet, Hole { ..hole, crew: none })
    stop = sheet.stops.last() else panic("it was just added")
    job = stop.job() else panic("it's a repair")
    sheet.correct_report(stop.id, Report { ..job.reports[0], promised: days_after(march(1), away) })
  }

  sheet
}
