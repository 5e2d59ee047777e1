// What the verdicts on promises are proved against. None of this is built into the page.
import time { Date }
import ./hours { Now, minutes_per_day }
import ./jobs { Job }
import ./lanes { is_clear, is_never_clear }
import ./promises { Verdict }
import ./run_spec { has_no_flag }
import ./sheet { Sheet }
import ./sheet_spec { is_over }
import ./stops { Slot, Stop }
import ./trucks { Crew }

// The verdict that the stop's own run and its reports' dates call for. A run that's still to be
// driven settles it. Without one, it's missed if it's due or can't be made in time.
pub spec fn right_verdict(stop: Stop, job: Job, sheet: Sheet, now: Now) -> Verdict {
  if stop.repaired_on is not none { return :repaired }
  if stop.slot is some(slot)
      and not is_over(slot, sheet.crews, now)
      and sheet.crew(slot.crew) is some(crew) {
    is_kept = any visit in sheet.run(crew, slot.day).visits {
      visit.stop == stop
        and has_no_flag(visit)
        and (every report in job.reports {
          visit.end_day(slot.day) <= report.promised and now.day <= report.promised
        })
    }

    return if is_kept { :kept } else { :missed }
  }

  is_due = any report in job.reports { report.promised <= now.day }
  is_hopeless = is_too_large(job, sheet)
    or has_no_free_stretch(job, sheet)
    or has_no_crew_in_time(job, sheet, now)
  if is_due or is_hopeless { :missed } else { :to_plan }
}

pub spec fn is_too_large(job: Job, sheet: Sheet) -> Bool {
  sheet.crews.size > 0 and (every crew in sheet.crews { job.kg() > crew.capacity_kg })
}

// There's no minute of the day at which the repair could start, even if it ran past midnight.
pub spec fn has_no_free_stretch(job: Job, sheet: Sheet) -> Bool {
  is_never_clear(sheet.city.keep_open, job, 0)
}

// The crew has a working shift that isn't over, and that starts on or before the date.
pub spec fn works_by(crew: Crew, promised: Date, sheet: Sheet, now: Now) -> Bool {
  any day: Date {
    day <= promised
      and crew.calendar.works_on(day)
      and not is_over(Slot { crew: crew.id, day }, sheet.crews, now)
  }
}

pub spec fn has_no_crew_in_time(job: Job, sheet: Sheet, now: Now) -> Bool {
  sheet.crews.size > 0
    and (every crew in sheet.crews {
      job.kg() > crew.capacity_kg or not works_by(crew, job.promised(), sheet, now)
    })
}

// No caller's date has come, the roads come free, and a crew that could carry the mix works by that
// date. This keeps clear of the definitions above, so that a slip in one of them would show.
pub spec fn could_still_be_kept(job: Job, sheet: Sheet, now: Now) -> Bool {
  (every report in job.reports { now.day < report.promised })
    and (any starts in 0..minutes_per_day { is_clear(sheet.city.keep_open, job, starts) })
    and (sheet.crews.is_empty()
      or (any crew in sheet.crews {
        job.kg() <= crew.capacity_kg
          and (any day: Date {
            crew.calendar.works_on(day)
              and day.day_number() >= now.day.day_number() - 1
              and (every report in job.reports { day <= report.promised })
          })
      }))
}
