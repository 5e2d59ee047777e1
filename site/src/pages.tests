// What the page tests share: opening the page at a chosen time, some sheets, and some steps.
import json
import test_tabs { BrowserTab, css, open_blank_tab, wait }
import ./rules/fixtures { ana, ana_on, march, report, sheet_of, weekday_sheet }
import ./rules/hours { clock, minutes_per_day }
import ./rules/sheet { Sheet }
import ./rules/stops { Slot }
import ./rules/trucks { Crew }

// A test's clock starts at 09:00 UTC on Monday, March 1, 2027, and only goes forward. This zone is
// nine hours behind, so the whole of that Monday is still to come there.
const zone = "Etc/GMT+9"
const hours_behind = 9h

// Lets time pass until the page's clock shows a time such as "14:45".
pub fn wait_until(time: Str) {
  local = (Clock.now() - hours_behind).ms()
  minute = local / 1m.ms()
  ahead = List.filled_by(minutes_per_day, later => clock(minute + later)).find(time)
    else panic("that's a time")
  if ahead > 0 { wait(Duration.from_ms((minute + ahead) * 1m.ms() - local)) }
}

fn blank_tab_at(time: Str) -> BrowserTab {
  tab = open_blank_tab()
  tab.set_time_zone(zone)
  wait_until(time)
  tab
}

// A first visit, at this time on March 1.
pub fn open_example(at: Str = "09:00") -> BrowserTab {
  tab = blank_tab_at(at)
  tab.visit("/")
  tab
}

// Opens the page on this sheet, at this time on March 1.
pub fn open_sheet(sheet: Sheet, at: Str = "09:00") -> BrowserTab {
  tab = blank_tab_at(at)
  tab.store(:local, "sheet", json.encode(sheet))
  tab.visit("/")
  tab
}

// Ana has three repairs of 240 kg today, at 07:02, 07:58 and 08:42, and her 500 kg run out at the
// third. A fourth is waiting.
pub fn busy_day() -> Sheet {
  var sheet = sheet_of([
    report(1, at: "A2"),
    report(2, at: "A9"),
    report(3, at: "A10"),
    report(4, at: "C3", depth_cm: 5, due: 2),
  ])
  for id in 1..=3 { sheet.move_stop(id, ana_on(1)) }
  sheet
}

pub const tuesday = "Tuesday, March 2, 2027"

pub const friday = "Friday, March 5, 2027"
pub const saturday = "Saturday, March 6, 2027"

// The same three repairs are Bo's, tomorrow, and his mix is cold by 09:00. He's the second crew and
// has the third id, so that a view can't pass by using Ana, today or a crew's position.
pub fn bos_tuesday() -> Sheet {
  var sheet = busy_day()
  sheet.add_crew(ana)
  sheet.add_crew(Crew { ..ana, name: "Bo", hot_minutes: 120 })
  sheet.remove_crew(2)
  for id in 1..=3 { sheet.move_stop(id, Slot { crew: 3, day: march(2) }) }
  sheet
}

// Ana has the weekends off. Her run tomorrow has A2, A5, a top-up and A8.
pub fn anas_tuesday() -> Sheet {
  var sheet = weekday_sheet([
    report(1, at: "A2", due: 12),
    report(2, at: "A5", due: 12),
    report(3, at: "A8", due: 12),
  ])
  for id in 1..=3 { sheet.move_stop(id, ana_on(2)) }
  sheet.add_refill(:top_up, ana_on(2), ahead_of: 3)
  sheet
}

pub fn go_to(tab: BrowserTab, screen: Str) { tab.click(css("[role=tab] .name", text: screen)) }

// Picks an item from a stop's menu.
pub fn choose(tab: BrowserTab, stop: Str, item: Str) {
  tab.click("Options for {stop}")
  tab.click(item)
}
