// A sheet as a dispatcher might leave it, built from generated edits. There are few crews, days and
// roads, and modest holes, so that edits meet one another and most runs have room for more.
import ./calendar { Calendar, Weekday }
import ./days_off
import ./fixtures { ana, march, noon, report, sheet_of }
import ./grid { Along, Corner, Place }
import ./hours { Hours, MinuteOfDay, Now, days_after, minutes_per_day }
import ./jobs { Report }
import ./lanes { KeepOpen }
import ./merging { merge }
import ./planner { fill_day }
import ./sheet { Sheet }
import ./stops { HeldMinutes, Slot }
import ./ticking { tick_off, untick }
import ./trucks { Crew, Refill }
import ./week { clear_week, plan_week }

pub type Few = Int where 1 <= it <= 3

// A stop, counted round the sheet's list.
pub type Pick = Int where 0 <= it <= 11

pub data Hole { street: Few, avenue: Few, along: Along, size: Few, due: Few, crew: Few? }

// Something that a dispatcher does. A day is counted from March 1, which is 1.
pub type Edit =
  | merge(Pick, Pick)
  | split_off(Pick)
  | move_to(Pick, crew: Few, day: Few)
  | refill_before(Pick, Refill)
  | wait_for_lane(Pick)
  | hold_up(Pick, HeldMinutes)
  | tick_off(Pick)
  | keep_open(street: Few, Hours)
  | untick(Pick)
  | switch_day(crew: Few, day: Few, is_working: Bool)
  | change_crew(crew: Few, Weekday, ends: MinuteOfDay)
  | fill_day(Few)
  | plan_week
  | clear_week
  | wait(MinuteOfDay)

pub type Edits = List<Edit> where it.size <= 28

// The edits that lay out today and tomorrow by hand. They leave the crews and the clock alone, and
// leave the planner some work to do.
fn is_layout(change: Edit) -> Bool {
  match change {
    :move_to(_, _, day) => day <= 2
    :merge(_, _) | :split_off(_) | :refill_before(_, _) | :wait_for_lane(_) => true
    :hold_up(_, _) | :tick_off(_) | :keep_open(_, _) => true
    else => false
  }
}

pub type Holes = List<Hole> where it.size <= 8

// Only the edits that `is_layout` allows are made, which is about half of them.
pub data DrawnSheet { holes: Holes, edits: Edits }

// Today is March 1. Ana works by day, the second crew's mix cools fast, and the third works through
// midnight. Each begins with a repair, and two more wait.
pub fn DrawnSheet.sheet(self) -> Sheet {
  var sheet = sheet_of([])
  sheet.add_crew(Crew { ..ana, capacity_kg: 800, hot_minutes: 100 })
  sheet.add_crew(Crew { ..ana, shift: Hours { from: 1380, to: 180 } })
  for crew in [some(1), some(2), some(3), none, none] {
    add_hole(edit sheet, Hole { street: 2, avenue: 2, along: :street, size: 2, due: 1, crew })
  }

  for hole in @holes { add_hole(edit sheet, hole) }
  var now = noon(1)
  for change in @edits.filter(is_layout) { apply(edit sheet, edit now, change) }
  sheet
}

fn add_hole(edit sheet: Sheet, hole: Hole) {
  place = Place {
    corner: Corner { street: hole.street, avenue: hole.avenue * 4 },
    along: hole.along,
  }

  id = sheet.add_report(Report { ..report(0, depth_cm: hole.size * 4, due: hole.due), place })
  if hole.crew is some(crew) { sheet.move_stop(id, Slot { crew, day: march(1) }) }
}

pub fn apply(edit sheet: Sheet, edit now: Now, change: Edit) {
  ids = List.filled_by(12, pick => sheet.stops[pick % sheet.stops.size].id)
  match change {
    :merge(first, second) => merge(edit sheet, ids[first], ids[second], now)
    :split_off(pick) => if sheet.job(ids[pick]) is some(job) {
      sheet.split_off(ids[pick], job.number())
    }
    :move_to(pick, crew, day) => sheet.move_stop(ids[pick], Slot { crew, day: march(day) })
    :refill_before(pick, kind) => if sheet.stop(ids[pick])?.slot is some(slot) {
      sheet.add_refill(kind, slot, ahead_of: ids[pick])
    }
    :wait_for_lane(pick) => sheet.set_waits_for_lane(ids[pick], true)
    :hold_up(pick, minutes) => sheet.set_hold_up(ids[pick], minutes)
    :tick_off(pick) => tick_off(edit sheet, ids[pick], now.day)
    :keep_open(street, hours) =>
      sheet.city.keep_open.push(KeepOpen { road: :street(street), hours })
    :untick(pick) => _ = untick(edit sheet, ids[pick], now)
    :switch_day(crew, day, is_working) =>
      _ = days_off.switch_day(edit sheet, Slot { crew, day: march(day) }, is_working, now)
    :change_crew(id, weekday, ends) => {
      var crew = copy sheet.crews[id - 1]
      crew.shift.to = ends
      crew.calendar.weekdays = [weekday]
      _ = days_off.save_crew(edit sheet, crew, now)
    }
    :fill_day(day) => _ = fill_day(edit sheet, march(day), now)
    :plan_week => _ = plan_week(edit sheet, now)
    :clear_week => _ = clear_week(edit sheet, now)
    :wait(minutes) => {
      later = Int(now.minute) + minutes
      now = Now {
        day: days_after(now.day, later / minutes_per_day),
        minute: later % minutes_per_day,
      }
    }
  }
}

// How many tens of minutes after 22:00.
pub type Tens = Int where 0 <= it <= 11

// One small truck on a night shift, with little room to spare: a refill, a road's hours and
// midnight all fall within a few stops of one another.
pub data DrawnNight { leaves: Tens, holes: Holes, hours_begin: Tens }

pub fn DrawnNight.sheet(self) -> Sheet {
  var sheet = sheet_of([])
  leaves = 1320 + @leaves * 10
  sheet.save_crew(Crew { ..ana, capacity_kg: 300, shift: Hours { from: leaves, to: 300 } })
  from = (leaves + 60 + @hours_begin * 10) % minutes_per_day
  hours = Hours { from, to: (from + 20) % minutes_per_day }
  sheet.city.keep_open.push(KeepOpen { road: :street(2), hours })
  for crew in [some(1), some(1), none] {
    add_hole(edit sheet, Hole { street: 1, avenue: 1, along: :street, size: 1, due: 1, crew })
  }

  for hole in @holes { add_hole(edit sheet, Hole { ..hole, crew: none }) }
  sheet
}

// Days after today. A promise may be overdue, or after the week.
pub type DaysAway = Int where -1 <= it <= 8

pub type Backlog = List<(Hole, DaysAway)> where it.size <= 12

// The crews of a DrawnSheet, on two weekdays each and with short shifts, so that a week fills up.
pub data DrawnWeek {
  sheet: DrawnSheet,
  weekdays: [(Weekday, Weekday); 3],
  backlog: Backlog,
  minute: MinuteOfDay,
}

pub fn DrawnWeek.now(self) -> Now { Now { day: march(1), minute: @minute } }

pub fn DrawnWeek.week(self) -> Sheet {
  var sheet = @sheet.sheet()
  for i, crew in copy sheet.crews {
    shift = Hours { ..crew.shift, to: (crew.shift.from + 140) % minutes_per_day }
    calendar = Calendar { weekdays: [@weekdays[i].0, @weekdays[i].1] }
    _ = days_off.save_crew(edit sheet, Crew { ..crew, shift, calendar }, @now())
  }

  for (hole, away) in @backlog {
    add_hole(edit sheet, Hole { ..hole, crew: none })
    stop = sheet.stops.last() else panic("it was just added")
    job = stop.job() else panic("it's a repair")
    sheet.correct_report(stop.id, Report { ..job.reports[0], promised: days_after(march(1), away) })
  }

  sheet
}
