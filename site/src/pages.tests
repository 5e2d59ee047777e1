// Opens the page on a sheet that a test has made.
import json
import test_tabs { BrowserTab, css, open_blank_tab }
import ./rules/fixtures { ana_on, report, sheet_of }
import ./rules/sheet { Sheet }

// In this zone a test starts at 23:00, so the next day is only an hour away.
pub const late_evening = "Pacific/Kiritimati"

// A test's clock starts on Monday, March 1, 2027.
pub fn open_sheet(sheet: Sheet, zone: Str = "UTC") -> BrowserTab {
  tab = open_blank_tab()
  tab.set_time_zone(zone)
  tab.store(:local, "sheet", json.encode(sheet))
  tab.visit("/")
  tab
}

// Ana has three repairs of 240 kg today, at 07:02, 07:58 and 08:42, and her 500 kg run out at the
// third. A fourth is waiting.
pub fn busy_day() -> Sheet {
  var sheet = sheet_of([
    report(1, at: "A2"),
    report(2, at: "A9"),
    report(3, at: "A10"),
    report(4, at: "C3", depth_cm: 5, due: 2),
  ])
  for id in 1..=3 { sheet.move_stop(id, ana_on(1)) }
  sheet
}

pub fn go_to(tab: BrowserTab, screen: Str) { tab.click(css("[role=tab] .name", text: screen)) }
