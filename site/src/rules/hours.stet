// Times are whole minutes since the midnight that begins a run's day. A night shift runs on past
// 1440, into the next day.
import json { Json }
import time { Date }

pub const minutes_per_day = 1440

pub type MinuteOfDay = Int where 0 <= it < minutes_per_day

// A time in a run's shift, which is over by the end of the next day.
pub type RunMinute = Int where 0 <= it < 2 * minutes_per_day

// The date and the time on the dispatcher's clock.
pub data Now { day: Date, minute: MinuteOfDay }

// The time as a run on this day counts it.
pub fn Now.minute_of(self, day: Date) -> Int {
  time.days_between(day, @day) * minutes_per_day + @minute
}

// The same hours of every day, up to but not including `to`. They cross midnight if `to` is the
// smaller, and are the whole day if the two are equal.
pub data Hours is Json { from: MinuteOfDay, to: MinuteOfDay }

// A minute is in some hours if they last began less than their own length ago.
pub spec fn is_in(minute: Int, hours: Hours) -> Bool {
  (minute - hours.from).floor_mod(minutes_per_day) < hours.end() - hours.from
}

pub fn Hours.covers(self, minute: Int) -> Bool {
  claim result == is_in(minute, self)

  of_day = minute.floor_mod(minutes_per_day)
  if @from < @to { @from <= of_day < @to } else { of_day >= @from or of_day < @to }
}

// When the hours that begin on a run's day are over.
pub fn Hours.end(self) -> Int {
  claim @from < result <= @from + minutes_per_day and result.floor_mod(minutes_per_day) == @to

  if @from < @to { @to } else { @to + minutes_per_day }
}

pub fn Hours.overlaps(self, starts: Int, ends: Int) -> Bool {
  claim result == (any minute in starts..ends { is_in(minute, self) })

  first_covered = if @covers(starts) { starts } else { next_time(@from, starts) }
  prove is_in(first_covered, self)
  first_covered < ends
}

// The first time that a clock shows `of_day`, at `from` or later.
pub fn next_time(of_day: MinuteOfDay, from: Int) -> Int {
  from + (of_day - from).floor_mod(minutes_per_day)
}

pub fn days_after(day: Date, count: Int) -> Date {
  day.plus_days(count) else panic("runs are planned near today, far from the ends of the calendar")
}

pub fn clock(minute: Int) -> Text {
  of_day = minute.floor_mod(minutes_per_day)
  "{(of_day / 60).zero_pad(2)}:{(of_day % 60).zero_pad(2)}"
}

pub fn Hours.label(self) -> Text {
  if @from == @to { "all day" } else { "{clock(@from)}–{clock(@to)}" }
}

pub fn length(minutes: Int) -> Text {
  if minutes < 60 { return "{minutes} min" }
  if minutes % 60 == 0 { "{minutes / 60} h" } else { "{minutes / 60} h {minutes % 60} min" }
}
