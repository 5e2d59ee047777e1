// The page's state: the saved sheet, the day that's being planned, and what follows from those.
import locale
import storage
import time { Date }
import extra/undo { History }
import ./example { example_sheet }
import ./rules/hours { Now, minutes_per_day }
import ./rules/promises { review }
import ./rules/refills { best_fit }
import ./rules/sheet { Sheet }
import ./rules/stops { Slot }
import ./rules/trucks { Crew }

fn local_now() -> Now {
  moment = Clock.now()
  local = moment + (locale.utc_offset(moment) else 0s)
  Now { day: time.date(local), minute: local.ms().floor_div(1m.ms()).floor_mod(minutes_per_day) }
}

pub var now = local_now()
pub live today = @now.day
pub var day = local_now().day
var shown_id: Int? = none

var history = History<Sheet>.new(max_steps: 100)

// Once another tab has changed the sheet, an undo here would erase its work.
live saved = storage.slot("sheet", example_sheet(@today), on.outside_change: @history.clear())

pub live sheet = @saved.value
pub live runs = @sheet.runs_on(@day)
pub live fits = @runs.map(run => if is_off(run.crew) { none } else { best_fit(run, @sheet.city) })
pub live waiting = @sheet.waiting()
pub live all_promises = review(@sheet, @now)
pub live shown_promise = @all_promises.first_where(promise => promise.stop.id == @shown_id)

// No crew would be sent to a repair that's slotted into a day that has gone.
pub live day_to_plan: Date? = if @day < @today { none } else { @day }

// These are about the day that's shown.
pub fn is_off(crew: Crew) -> Bool { not crew.calendar.works_on(@day) }
pub live working_crews = @sheet.crews.filter(crew => not is_off(crew))
pub live are_all_off = not @sheet.crews.is_empty() and @working_crews.is_empty()

pub live have_shifts_ended = not @working_crews.is_empty()
  and @working_crews.all(crew => @sheet.is_over(Slot { crew: crew.id, day: @day }, @now))

pub live is_example = @saved.found is none
pub live is_unreadable = @saved.is_unreadable
pub live can_undo = @history.can_undo()
pub live can_redo = @history.can_redo()

// Every edit goes through here, so that it's saved and can be undone.
pub fn change<R: Owned>(make_change: pure fn(edit Sheet) -> R) -> R {
  (before, answer) = @saved.change(latest => {
    unchanged = copy latest
    (unchanged, make_change(edit latest))
  })

  if before != @saved.value { @history.record(before) }
  answer
}

pub fn undo_change() {
  var version = copy @sheet
  if @history.undo(edit version) { @saved.set(version) }
}

pub fn redo_change() {
  var version = copy @sheet
  if @history.redo(edit version) { @saved.set(version) }
}

pub fn show_day(chosen: Date) { @day = chosen }
pub fn show_job(id: Int?) { @shown_id = id }

// Timers stop while a computer sleeps, so an edit that depends on the time looks for itself.
pub fn read_clock() -> Now {
  later = local_now()
  if @day == @today { @day = later.day }
  @now = later
  later
}

// A dispatcher may leave the page open overnight, and a shift ends as a minute begins.
task follow_the_clock {
  loop {
    await sleep(1m - Duration.from_ms(Clock.now().ms().floor_mod(1m.ms())))
    _ = read_clock()
  }
}
