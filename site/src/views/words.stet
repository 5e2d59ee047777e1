// How the page names things, so that every view says it the same way.
import locale
import time { Date }
import ../rules/calendar { Calendar }
import ../rules/hours { clock, length }
import ../rules/jobs { Job, Report }
import ../rules/promises { Obstacle, Promise }
import ../rules/sheet { Sheet }
import ../rules/runs { Run, Visit }
import ../rules/stops { Stop }
import ../rules/trucks { Crew, Refill }

const crew_colors = 6

pub const off_grid = "A position is a letter and a number, from A1 to L16."

// Which of the style sheet's crew colors a crew has.
pub fn color_number(crew: Crew) -> Int { (crew.id - 1).floor_mod(crew_colors) + 1 }

pub fn job_name(job: Job) -> Text { "#{job.number()} {job.place().title()}" }

pub fn report_numbers(job: Job) -> Text { job.reports.map(report => "#{report.number}").join(", ") }

pub table refill_name(kind: Refill) -> Str {
  :fresh  => "Fresh load"
  :top_up => "Top-up"
}

pub fn stop_name(stop: Stop) -> Text {
  match stop.work {
    :repair(job) => job_name(job)
    :refill(kind) => "{refill_name(kind)} at the plant"
  }
}

pub fn kg(amount: Int) -> Text { "{amount.with_commas()} kg" }

pub fn times(visit: Visit) -> Text { "{clock(visit.starts)}–{clock(visit.ends())}" }

pub fn held_up(stop: Stop) -> Text { "Held up {stop.held_minutes} min" }

// A stop's not-before time is given only if the crew has to wait for it.
pub fn not_before(visit: Visit) -> Text? {
  if visit.idle_minutes() > 0 { "Not before {clock(visit.sets_out())}" } else { none }
}

pub fn day_name(day: Date, today: Date) -> Text {
  match time.days_between(today, day) {
    -1 => "yesterday"
    0 => "today"
    1 => "tomorrow"
    else => locale.date(day, if day.year == today.year { :month_and_day } else { :medium })
  }
}

// The weekdays, and then each date from today on that has been switched.
pub fn working_days(calendar: Calendar, today: Date) -> Text {
  names = calendar.weekdays.map(weekday => locale.weekday_name(weekday, short: true))
  var text = if names.size == 7 { "Every day" } else { names.join(", ") }
  for switch in calendar.switches.filter(one => one.day >= today).sorted_by(one => one.day) {
    text.add(" · {if switch.is_working { "working" } else { "off" }} {day_name(switch.day, today)}")
  }

  text
}

pub fn day_off(crew: Crew) -> Text { "{crew.name} is off on this day." }

pub fn sent_back(count: Int) -> Text {
  "{count.with_noun("repair", "repairs")} went back to waiting."
}

pub type Trouble = short | cold | lane | overtime

pub data Flag { key trouble: Trouble, text: Text }

pub fn flags(visit: Visit) -> List<Flag> {
  load = visit.arrival.load
  var found = List<Flag>()
  if visit.is_short {
    text = if load.kg == 0 {
      "No mix left"
    } else {
      "Mix runs out, {kg(visit.stop.kg() - load.kg)} short"
    }

    found.push(Flag { trouble: :short, text })
  }

  if visit.is_cold {
    found.push(Flag { trouble: :cold, text: "Mix too cold after {clock(load.hot_until)}" })
  }

  if visit.broken_rule is some(rule) {
    found.push(Flag {
      trouble: :lane,
      text: "{rule.road.title()} must stay open {rule.hours.label()}",
    })
  }

  if visit.is_overtime {
    found.push(Flag { trouble: :overtime, text: "Runs past the shift" })
  }

  found
}

pub fn run_summary(run: Run) -> Text {
  "{run.repair_count().with_noun("repair", "repairs")} · {kg(run.kg())} · {length(run.drive_minutes())} driving"
}

pub fn cooling(kind: Refill, visit: Visit) -> Text {
  hot_until = clock(visit.departure.load.hot_until)
  match kind {
    :fresh => "Cooling clock restarts: good until {hot_until}"
    :top_up => "Cooling clock runs on: too cold after {hot_until}"
  }
}

pub fn report_facts(report: Report, today: Date) -> Text {
  facts =
    "{report.width_cm} cm wide, {report.depth_cm} deep · due {day_name(report.promised, today)}"
  if report.note.is_empty() { facts } else { "{facts} · {report.note}" }
}

pub table obstacle_name(obstacle: Obstacle) -> Str {
  :too_large       => "Too large for any truck"
  :no_free_stretch => "Road never free for long enough"
  :no_crew_in_time => "No crew is working in time"
}

// Who makes the repair and when, or what stands in the way.
pub fn plan_for(promise: Promise, sheet: Sheet, today: Date) -> Text {
  crew = sheet.crews.first_where(one => one.id == promise.stop.slot?.crew)?.name else "A crew"
  reasons = promise.obstacles.map(obstacle => ". {obstacle_name(obstacle)}").join("")
  match promise.outlook {
    :waiting => "Not in a run{reasons}"
    :repaired(day) => "Repaired {day_name(day, today)}{lateness(promise.job, day)}"
    :planned(day) if day >= today => "{crew}, {day_name(day, today)}{lateness(promise.job, day)}"
    :planned(day) | :unconfirmed(day) => "{crew}, {day_name(day, today)}: Not ticked off{reasons}"
    :flagged(day, visit) =>
      "{crew}, {day_name(day, today)}: {flags(visit).map(flag => flag.text).join(". ")}"
  }
}

fn lateness(job: Job, day: Date) -> Text {
  days = time.days_between(job.promised(), day)
  if days > 0 { ": {days.with_noun("day", "days")} late" } else { "" }
}
