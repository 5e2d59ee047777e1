// Opens the page on a sheet that a test has made.
import json
import test_tabs { BrowserTab, css, open_blank_tab }
import ./rules/fixtures { ana, ana_on, march, report, sheet_of, weekday_sheet }
import ./rules/sheet { Sheet }
import ./rules/stops { Slot }
import ./rules/trucks { Crew }

// In this zone a test starts at 23:00, so the next day is only an hour away.
pub const late_evening = "Pacific/Kiritimati"

// In this one it starts at 20:00, long after Ana's shift.
pub const evening = "Pacific/Noumea"

// In this one it starts at 06:00, an hour before she sets out.
pub const dawn = "America/Sao_Paulo"

// In this one it starts at 14:45, with a quarter of an hour of her shift to go.
pub const afternoon = "Asia/Kathmandu"

// A test's clock starts on Monday, March 1, 2027.
pub fn open_sheet(sheet: Sheet, zone: Str = "UTC") -> BrowserTab {
  tab = open_blank_tab()
  tab.set_time_zone(zone)
  tab.store(:local, "sheet", json.encode(sheet))
  tab.visit("/")
  tab
}

// Ana has three repairs of 240 kg today, at 07:02, 07:58 and 08:42, and her 500 kg run out at the
// third. A fourth is waiting.
pub fn busy_day() -> Sheet {
  var sheet = sheet_of([
    report(1, at: "A2"),
    report(2, at: "A9"),
    report(3, at: "A10"),
    report(4, at: "C3", depth_cm: 5, due: 2),
  ])
  for id in 1..=3 { sheet.move_stop(id, ana_on(1)) }
  sheet
}

pub const tuesday = "Tuesday, March 2, 2027"

pub const friday = "Friday, March 5, 2027"
pub const saturday = "Saturday, March 6, 2027"

// The same three repairs are Bo's, tomorrow, and his mix is cold by 09:00. He's the second crew and
// has the third id, so that a view can't pass by using Ana, today or a crew's position.
pub fn bos_tuesday() -> Sheet {
  var sheet = busy_day()
  sheet.add_crew(ana)
  sheet.add_crew(Crew { ..ana, name: "Bo", hot_minutes: 120 })
  sheet.remove_crew(2)
  for id in 1..=3 { sheet.move_stop(id, Slot { crew: 3, day: march(2) }) }
  sheet
}

// Ana has the weekends off. Her run tomorrow has A2, A5, a top-up and A8.
pub fn anas_tuesday() -> Sheet {
  var sheet = weekday_sheet([
    report(1, at: "A2", due: 12),
    report(2, at: "A5", due: 12),
    report(3, at: "A8", due: 12),
  ])
  for id in 1..=3 { sheet.move_stop(id, ana_on(2)) }
  sheet.add_refill(:top_up, ana_on(2), before: 3)
  sheet
}

pub fn go_to(tab: BrowserTab, screen: Str) { tab.click(css("[role=tab] .name", text: screen)) }

// Picks an item from a stop's menu.
pub fn choose(tab: BrowserTab, stop: Str, item: Str) {
  tab.click("Options for {stop}")
  tab.click(item)
}
