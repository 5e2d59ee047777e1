import test_tabs { BrowserTab, css }
import ../pages { bos_tuesday, busy_day, go_to, open_sheet, wait_until }
import ../rules/fixtures { ana_on, one_a_day, report, sheet_of, weekday_ana, weekday_sheet }
import ../rules/grid { Corner }
import ../rules/jobs { Report }

with test_tabs

// What a crew's cell says on a day in March.
fn cell(tab: BrowserTab, day: Int, crew: Int = 1) -> Text {
  tab.texts(css("td:nth-child({day + 1}) .crew-{crew} .fact")).join(", ")
}

test "planning the week says how it went, shows where promises are missed, and is one step" {
  tab = open_sheet(one_a_day())
  go_to(tab, "Week")
  tab.click("Plan the week")
  expect tab.is_visible("Planned 2 in time and 2 late, with 1 still waiting.")
  expect List.filled_by(7, i => cell(tab, i + 1)) == [
    "No repairs",
    "1 repair, 240 kg, Back at 07:58",
    "1 repair, 240 kg, Back at 07:58",
    "1 repair, 240 kg, Back at 07:46, 1 missed",
    "1 repair, 240 kg, Back at 07:50, 1 missed",
    "Off",
    "Off",
  ]

  go_to(tab, "Promises")
  expect tab.texts(css(".missed .plan")) == ["Ana, Mar 4: 6 days late", "Ana, Mar 5: 3 days late"]
  expect tab.texts(css(".to-plan .link")) == ["Cedar St at 3rd Ave"]
  tab.click("Undo")
  go_to(tab, "Dispatch")
  expect tab.count(css(".waiting .stop")) == 5 and tab.is_disabled("Undo")
}

test "clearing the week leaves today's run and next week's, and is one step" {
  var sheet = weekday_sheet(["A2", "A5", "A8"].map(at => report(0, at: at, due: 12)))
  for i, day in [1, 2, 8] { sheet.move_stop(i + 1, ana_on(day)) }
  sheet.add_refill(:top_up, ana_on(2))
  tab = open_sheet(sheet)
  go_to(tab, "Week")
  expect cell(tab, 1) == "1 repair, 240 kg, Back at 07:46"
  expect cell(tab, 6) == "Off" and cell(tab, 7) == "Off" and tab.is_disabled("Plan the week")
  tab.click("Clear the week")
  expect tab.is_visible("1 repair went back to waiting.") and cell(tab, 2) == "No repairs"
  go_to(tab, "Reports")
  expect tab.texts(css(".plan")) == ["Ana, today", "Not in a run", "Ana, Mar 8"]
  tab.click("Undo")
  go_to(tab, "Week")
  expect cell(tab, 2) == "1 repair, 240 kg, Back at 08:08" and tab.is_disabled("Undo")
}

test "a cell is its own crew's, and opens its day in Dispatch" {
  tab = open_sheet(bos_tuesday())
  go_to(tab, "Week")
  expect cell(tab, 2) == "No repairs"
  expect cell(tab, 2, crew: 3) == "3 repairs, 720 kg, Back at 09:42, 1 missed"
  tab.click(css("td:nth-child(3) .crew-3"))
  expect tab.texts(css(".day[aria-pressed=true] small")) == ["Mar 2"]
  expect tab.count(css(".crew-3 .stop")) == 3
}

test "the week moves on at midnight" {
  tab = open_sheet(one_a_day(), at: "23:00")
  go_to(tab, "Week")
  wait_until("00:02")
  expect tab.texts(css("th")).join(" | ")
    == "Crew | Today, Mar 2 | Wed, Mar 3 | Thu, Mar 4 | Fri, Mar 5 | Sat, Mar 6 | Sun, Mar 7 | Mon, Mar 8"
  expect cell(tab, 5) == "Off" and cell(tab, 7) == "No repairs"
}

test "a week with no crews says what to do" {
  var sheet = sheet_of([])
  sheet.remove_crew(1)
  tab = open_sheet(sheet)
  go_to(tab, "Week")
  expect tab.is_visible("Add a crew under Setup.")
}

test "on a phone each cell is whole, and leaves room for its day's name" {
  tab = open_sheet(bos_tuesday())
  tab.resize(360, 800)
  go_to(tab, "Week")
  (line, run) =
    (tab.bounding_box(css("td:has(.danger)")), tab.bounding_box(css(".cell:has(.danger)")))
  expect run.x >= line.x + 80.0 and run.x + run.width <= 360.0
  expect not tab.overflows_horizontally(css(".cell:has(.danger)"))
}

test "today's run is planned at 06:59, but not at 07:00" {
  (time, day) = each(("06:59", 1), ("07:00", 2))
  tab = open_sheet(weekday_sheet([report(1, at: "A2", due: 12)]), at: "06:00")
  go_to(tab, "Week")
  wait_until(time)
  tab.click("Plan the week")
  expect cell(tab, day) == "1 repair, 240 kg, Back at 07:46"
}

test "the week asks about unticked repairs once their shift has ended, and settles them either way" {
  (answer, waiting) = each(("Back to waiting", "4 repairs are"), ("All repaired", "1 repair is"))
  tab = open_sheet(busy_day(), at: "14:45")
  go_to(tab, "Week")
  expect tab.count(css(".notice")) == 0
  wait_until("15:00")
  expect tab.has_text(css(".notice"), "shifts that have ended: 3 repairs.")
  tab.click(answer)
  expect tab.count(css(".notice")) == 0 and tab.has_text(css("hgroup p"), "{waiting} waiting.")
}

test "three crews' week is planned from a backlog of 500, and cleared again" {
  set_time_limit(120s)
  var sheet = weekday_sheet(List.filled_by(500, i => {
    corner = Corner { street: i * 5 % 12 + 1, avenue: i / 3 % 16 + 1 }
    Report { ..report(0, at: corner.code(), due: i % 28 + 1), width_cm: 30 + i * 7 % 70 }
  }))

  for _ in 0..2 { sheet.add_crew(weekday_ana()) }
  tab = open_sheet(sheet)
  go_to(tab, "Week")
  tab.click("Plan the week")
  expect tab.count(css(".cell:has(b)")) == 12 and tab.count(css(".cell.off")) == 6
  tab.click("Clear the week")
  expect tab.has_text(css("hgroup p"), "500 repairs are waiting.")
}
