// The page's state: the saved sheet, the day that's being planned, and what follows from those.
import locale
import storage
import time { Date }
import ./example { example_sheet }
import ./rules/promises { review }
import ./rules/refills { best_fit }
import ./rules/sheet { Sheet }

fn local_today() -> Date { locale.local_date(Clock.now()) else time.date(Clock.now()) }

pub var today = local_today()
pub var day = local_today()

live saved = storage.slot("sheet", example_sheet(@today))

pub live sheet = @saved.value
pub live runs = @sheet.runs_on(@day)
pub live fits = @runs.map(run => best_fit(run, @sheet.city))
pub live waiting = @sheet.waiting()
pub live all_promises = review(@sheet, @today)

pub fn change(make_change: pure fn(edit Sheet)) { @saved.change(make_change) }

// A dispatcher may leave the page open overnight.
task follow_the_date {
  loop {
    await sleep(1m)
    now = local_today()
    if @day == @today { @day = now }
    @today = now
  }
}
