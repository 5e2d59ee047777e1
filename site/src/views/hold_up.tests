import test_tabs { BrowserTab, css, open_tab, wait }
import ../pages { choose, go_to, open_sheet, tuesday, wait_until }
import ../rules/fixtures { ana, ana_on, report, sheet_of }
import ../rules/hours { Hours }
import ../rules/jobs { Report }
import ../rules/lanes { KeepOpen }
import ../rules/sheet { Sheet }
import ../rules/trucks { Crew }

with test_tabs

const a2 = "#1 Alder St at 2nd Ave"
const a5 = "#2 Alder St at 5th Ave"

// Ana's mix stays hot all day. She has A2 at 07:02–07:44 and A5 at 07:50–08:32.
fn monday() -> Sheet {
  var sheet = sheet_of([report(1, at: "A2", due: 12), report(2, at: "A5", due: 12)])
  sheet.save_crew(Crew { ..ana, hot_minutes: 480 })
  for id in 1..=2 { sheet.move_stop(id, ana_on(1)) }
  sheet
}

fn hold_up(tab: BrowserTab, typed: Str) {
  choose(tab, a2, "Held up")
  tab.type("Minutes lost", typed)
  tab.click("Save")
}

// The page once A2 has been held up by 30.
fn held_up(sheet: Sheet) -> BrowserTab {
  tab = open_sheet(sheet)
  hold_up(tab, "30")
  tab
}

// These are read from the cards, with each one's hold-up after its times.
fn times(tab: BrowserTab) -> List<Text> { tab.texts(css(".timing b, .held")) }

test "a hold-up puts the rest of the run back on every screen, and outlasts a reload" {
  set_time_limit(120s)
  tab = held_up(monday())
  if each(false, true) { tab.reload() }
  expect tab.texts(css(".timing, .held"))
    == ["07:02–08:14 · 260 kg left", "Held up 30 min", "08:20–09:02 · 20 kg left"]
  expect tab.is_visible("Back at 09:10") and tab.is_visible("2 repairs · 480 kg · 16 min driving")
  go_to(tab, "Job sheets")
  expect tab.texts(css("time, .caution"))
    == ["07:00", "07:02–08:14", "Held up 30 min", "08:20–09:02", "09:10"]
  go_to(tab, "Week")
  expect tab.texts(css("td:nth-child(2) .fact")) == ["2 repairs", "480 kg", "Back at 09:10"]
}

test "a new number replaces the one that's shown, in one step, and 0 removes it" {
  tab = held_up(monday())
  choose(tab, a2, "Held up")
  expect tab.value("Minutes lost") == "30" and tab.is_focused("Minutes lost")
  tab.type("Minutes lost", "10")
  tab.press("enter")
  expect times(tab) == ["07:02–07:54", "Held up 10 min", "08:00–08:42"]
  tab.click("Undo")
  expect times(tab) == ["07:02–08:14", "Held up 30 min", "08:20–09:02"]
  hold_up(tab, "0")
  expect times(tab) == ["07:02–07:44", "07:50–08:32"] and tab.is_visible("Back at 08:40")
  go_to(tab, "Job sheets")
  expect not tab.screen().contains("Held up")
}

test "anything but whole minutes from 0 to 240 is refused" {
  set_time_limit(120s)
  tab = open_sheet(monday())
  for typed in ["241", "-5", "2.5", "soon", "", "99999999999999999999"] {
    hold_up(tab, typed)
    expect tab.texts(css("dialog [role=alert]"))
      == ["A hold-up is a whole number of minutes, from 0 to 240."]
    tab.click("Cancel")
    expect times(tab) == ["07:02–07:44", "07:50–08:32"] and tab.is_disabled("Undo")
  }

  hold_up(tab, "240")
  expect times(tab) == ["07:02–11:44", "Held up 240 min", "11:50–12:32"]
}

test "only a repair that's in a run offers Held up" {
  set_time_limit(120s)
  var sheet = monday()
  sheet.move_stop(2, none)
  sheet.add_refill(:top_up, ana_on(1))
  (stop, is_offered) = each((a2, true), (a5, false), ("Top-up at the plant", false))
  tab = open_sheet(sheet)
  tab.click("Options for {stop}")
  expect tab.is_visible("Held up") == is_offered
}

test "a hold-up follows its repair when another is dragged ahead of it" {
  tab = held_up(monday())
  tab.resize(1280, 1200)
  tab.point_at(css(".run li:nth-child(2) .facts"), 20.0, 5.0)
  tab.pointer_down()
  tab.point_at(css(".run .cards"), 60.0, 20.0)
  tab.point_at(css(".run .cards"), 60.0, 5.0)
  tab.pointer_up()
  expect times(tab) == ["07:08–07:50", "07:56–09:08", "Held up 30 min"]
  expect tab.is_visible("Back at 09:10")
}

test "a repair that's put off leaves its hold-up behind, and Undo brings both back" {
  tab = held_up(monday())
  choose(tab, a2, "Put off by a day")
  expect times(tab) == ["07:08–07:50"]
  tab.click(tuesday)
  expect times(tab) == ["07:02–07:44"]
  tab.click("Undo")
  tab.click("Monday, March 1, 2027")
  expect times(tab) == ["07:02–08:14", "Held up 30 min", "08:20–09:02"]
}

test "a hold-up doesn't go to another crew" {
  var sheet = monday()
  sheet.add_crew(Crew { ..ana, name: "Bo" })
  tab = held_up(sheet)
  choose(tab, a2, "Give to Bo")
  expect times(tab) == ["07:08–07:50", "07:02–07:44"]
}

test "a hold-up doesn't come back with a repair that was taken out, or sent back by a day off" {
  tab = held_up(monday())
  if each(false, true) {
    for _ in 0..2 { tab.click("Ana is working") }
    choose(tab, a5, "Give to Ana")
  } else {
    choose(tab, a2, "Take out of the run")
  }

  choose(tab, a2, "Give to Ana")
  expect times(tab) == ["07:08–07:50", "07:56–08:38"]
}

test "a hold-up outlasts ticking off and unticking" {
  tab = held_up(monday())
  for ticked in [1, 0] {
    go_to(tab, "Job sheets")
    tab.click("Repaired {a2}")
    go_to(tab, "Dispatch")
    expect tab.count(css(".stop .success")) == ticked
    expect times(tab) == ["07:02–08:14", "Held up 30 min", "08:20–09:02"]
  }
}

test "a merged job keeps the hold-up, and a report that's split off has none" {
  var sheet = monday()
  sheet.add_report(Report { ..report(3, at: "A2", due: 12), width_cm: 50 })
  tab = held_up(sheet)
  tab.click(css(".waiting .title"))
  tab.click("Merge with #1")
  expect tab.texts(css(".job dd"))[0] == "240 kg" and tab.count(css(".waiting .stop")) == 0
  expect times(tab) == ["07:02–08:14", "Held up 30 min", "08:20–09:02"]
  tab.click("Split off #3")
  tab.click("Close")
  expect times(tab) == ["07:02–08:14", "Held up 30 min", "08:20–09:02"]
  tab.click(tuesday)
  choose(tab, "#3 Alder St at 2nd Ave", "Give to Ana")
  expect times(tab) == ["07:02–07:22"] and tab.is_visible("1 repair · 60 kg · 4 min driving")
}

test "in the evening, unticked repairs go back to waiting from Week, and are planned afresh" {
  set_time_limit(120s)
  tab = held_up(monday())
  go_to(tab, "Week")
  wait_until("16:00")
  expect tab.has_text(css(".notice"), "shifts that have ended: 2 repairs.")
  tab.click("Back to waiting")
  tab.click("Plan the week")
  expect tab.texts(css("td:nth-child(3) .fact")) == ["2 repairs", "480 kg", "Back at 08:40"]
  tab.click(css("td:nth-child(3) .cell"))
  expect tab.count(css(".run .stop")) == 2 and tab.count(css(".held")) == 0
}

test "a hold-up that runs into the road's hours is flagged, and no wait is offered" {
  var sheet = monday()
  sheet.move_stop(2, none)
  sheet.city.keep_open.push(KeepOpen { road: :street(1), hours: Hours { from: 480, to: 540 } })
  tab = held_up(sheet)
  expect tab.texts(css(".flag")) == ["Alder St must stay open 08:00–09:00"]
    and tab.is_visible("1 missed")
  expect times(tab) == ["07:02–08:14", "Held up 30 min"] and tab.count(css(".wait")) == 0
}

// Ana has only A2, which is told to wait. Alder St must stay open in these hours.
fn told_to_wait(hours: [Hours]) -> Sheet {
  var sheet = monday()
  sheet.move_stop(2, none)
  sheet.city.keep_open = hours.map(span => KeepOpen { road: :street(1), hours: span })
  sheet.set_waits_for_lane(1, true)
  sheet
}

test "a repair that has waited for its lane keeps its start, and is flagged if it's held too long" {
  tab = open_sheet(told_to_wait([Hours { from: 420, to: 540 }, Hours { from: 600, to: 660 }]))
  expect times(tab) == ["09:00–09:42"]
  hold_up(tab, "18")
  expect times(tab) == ["09:00–10:00", "Held up 18 min"] and tab.count(css(".flag")) == 0
  hold_up(tab, "30")
  expect times(tab) == ["09:00–10:12", "Held up 30 min"]
  expect tab.texts(css(".flag")) == ["Alder St must stay open 10:00–11:00"]
  expect tab.is_visible("1 missed") and tab.is_checked("Wait 1 h 58 min, until 09:00")
}

test "a hold-up doesn't bring on a wait, or the offer of one" {
  tab = open_sheet(told_to_wait([Hours { from: 480, to: 660 }]))
  expect times(tab) == ["07:02–07:44"]
  hold_up(tab, "30")
  expect times(tab) == ["07:02–08:14", "Held up 30 min"] and tab.count(css(".wait")) == 0
  expect tab.texts(css(".flag")) == ["Alder St must stay open 08:00–11:00"]
}

test "a wait that its hold-up has outgrown is flagged, and can still be called off" {
  tab = held_up(told_to_wait([Hours { from: 600, to: 540 }]))
  expect times(tab) == ["09:00–10:12", "Held up 30 min"] and tab.count(css(".flag")) == 1
  tab.click("Wait 1 h 58 min, until 09:00")
  expect times(tab) == ["07:02–08:14", "Held up 30 min"]
  expect not tab.is_checked("Wait 1 h 58 min, until 09:00")
}

test "minutes that are being typed aren't given to a repair that another tab has moved" {
  tab = open_sheet(monday())
  choose(tab, a2, "Held up")
  tab.type("Minutes lost", "30")
  choose(open_tab("/"), a2, "Put off by a day")
  tab.press("enter")
  expect tab.is_visible("This repair is no longer to be made in that run.")
  tab.click("Cancel")
  tab.click(tuesday)
  expect times(tab) == ["07:02–07:44"]
}

test "minutes that are being typed at midnight still go to their run" {
  tab = open_sheet(monday(), at: "23:00")
  choose(tab, a2, "Held up")
  tab.type("Minutes lost", "30")
  wait_until("00:02")
  tab.click("Save")
  tab.click("Earlier days")
  tab.click("Monday, March 1, 2027")
  expect times(tab) == ["07:02–08:14", "Held up 30 min", "08:20–09:02"]
}
