// Two fields for the start and the end of some daily hours.
import time { TimeOfDay }
import ../rules/hours { Hours, MinuteOfDay }

const ms_per_minute = 60_000

pub data TypedHours { from: TimeOfDay?, to: TimeOfDay? }

fn time_of(minute: MinuteOfDay) -> TimeOfDay {
  TimeOfDay.from_ms_since_midnight(minute * ms_per_minute)
}

fn minute_of(typed: TimeOfDay) -> MinuteOfDay { typed.ms_since_midnight() / ms_per_minute }

pub fn TypedHours.new(hours: Hours) -> TypedHours {
  TypedHours { from: time_of(hours.from), to: time_of(hours.to) }
}

pub fn TypedHours.hours(self) -> Hours? {
  Hours { from: minute_of(try @from), to: minute_of(try @to) }
}

pub view HoursFields(edit typed: TypedHours, from_label: Str, to_label: Str) {
  <div class="pair">
    <label>{from_label} <input required type="time" value={edit @typed.from}/></label>
    <label>{to_label} <input required type="time" value={edit @typed.to}/></label>
  </div>
  if @typed.hours() is some(hours) and hours.to <= hours.from {
    <p class="muted">
      if hours.to == hours.from { "That’s all 24 hours." } else { "That runs overnight." }
    </p>
  }
}
