import test_tabs { BrowserTab, css, in_row, wait }
import ../pages { busy_day, go_to, open_sheet, tuesday }
import ../rules/fixtures { ana_on, march, report, sheet_of }
import ../rules/hours { days_after }
import ../rules/jobs { Report }
import ../rules/sheet { Sheet }
import ../rules/stops { Slot }

with test_tabs

test "a report is merged into a planned repair, corrected, and split off again" {
  var sheet = busy_day()
  sheet.add_report(report(5, at: "A3", depth_cm: 5, due: 4))
  tab = open_sheet(sheet)
  tab.click("Alder St at 3rd Ave")
  tab.click("Merge with #1")
  expect tab.texts(css(".job hgroup > *")) == ["#1 Alder St at 2nd Ave", "Ana, today"]
  expect tab.texts(css(".job dd")) == ["240 kg", "42 min", "Mar 4, 2027"]
  tab.click("Correct #5")
  tab.type("Depth (cm)", "11")
  tab.click("Save")
  expect tab.texts(css(".job dd")) == ["264 kg", "45 min", "Mar 4, 2027"]
  tab.click("Split off #5")
  expect tab.texts(css(".job dd")) == ["240 kg", "42 min", "Mar 10, 2027"]
  tab.click("Close")
  expect tab.texts(css(".waiting .facts"))[1] == "#5 · A3 · 264 kg · due Mar 4"
}

test "a pin opens its job, and a deleted job comes back with Undo" {
  tab = open_sheet(busy_day())
  tab.click(css(".pin.flagged"))
  expect tab.is_visible("Ana, today: Mix runs out, 220 kg short")
  tab.click("Delete #3")
  expect tab.count(css(".run .stop")) == 2
  tab.click("Undo")
  expect tab.count(css(".run .stop")) == 3 and tab.count(css(".job")) == 0
}

test "a correction that's being typed outlasts the minute's new look at the promises" {
  tab = open_sheet(busy_day())
  tab.click("Alder St at 9th Ave")
  tab.click("Correct #2")
  tab.type("Depth (cm)", "11")
  wait(2m)
  tab.click("Save")
  expect tab.texts(css(".job dd"))[0] == "264 kg"
}

fn merge_from(tab: BrowserTab, number: Int, other: Int) {
  go_to(tab, "Reports")
  tab.click(in_row("#{number}", css(".link")))
  tab.click("Merge with #{other}")
  tab.click("Close")
}

test "a merge leaves the job with the crew that's out, and not in a run that's over" {
  var sheet = sheet_of([report(1, at: "A2", due: 1), report(2, at: "A2", due: 1)])
  sheet.move_stop(1, Slot { crew: 1, day: days_after(march(1), -1) })
  sheet.move_stop(2, ana_on(1))
  tab = open_sheet(sheet)
  (number, other) = each((1, 2), (2, 1))
  merge_from(tab, number, other)
  go_to(tab, "Promises")
  expect tab.texts(css(".stats dd")) == ["0", "0", "1", "0"]
  go_to(tab, "Dispatch")
  expect tab.texts(css(".timing b")) == ["07:02–07:44"]
}

test "a merge leaves a flagged place for a later one, but only if that keeps the promise" {
  (due, counts, on_tuesday) = each((2, "0 0 3 0", "07:14–07:56"), (1, "1 0 2 0", ""))
  var sheet = sheet_of([
    report(1, at: "A2", due: 2),
    report(2, at: "A5", due: 2),
    report(3, at: "A8", due: due),
    report(4, at: "A8", due: 2),
  ])
  for id in 1..=3 { sheet.move_stop(id, ana_on(1)) }
  sheet.move_stop(4, ana_on(2))
  tab = open_sheet(sheet)
  (number, other) = each((3, 4), (4, 3))
  merge_from(tab, number, other)
  go_to(tab, "Promises")
  expect tab.texts(css(".stats dd")).join(" ") == counts
  if due == 1 {
    expect tab.texts(css(".missed .plan")) == ["Ana, today: Mix runs out, 220 kg short"]
  }

  go_to(tab, "Dispatch")
  tab.click(tuesday)
  expect tab.texts(css(".timing b")).join(" ") == on_tuesday
}

// Two reports at A2 are one job in Ana's run. The second is the larger, and is due sooner.
fn merged_job() -> Sheet {
  var sheet = sheet_of([
    report(1, at: "A2", due: 12),
    Report { ..report(2, at: "A2", due: 2), width_cm: 140 },
  ])
  sheet.move_stop(1, ana_on(1))
  sheet.merge_into(1, 2)
  sheet
}

fn move_report(tab: BrowserTab, number: Int, position: Str) {
  tab.click(css(".run .title"))
  tab.click("Correct #{number}")
  tab.type("Grid position", position)
  tab.click("Save")
  tab.click("Close")
}

fn run_facts(tab: BrowserTab) -> List<Text> { tab.texts(css(".run .facts, .timing b")) }

fn split_notice(number: Int) -> Text {
  "#{number} was split off and is waiting, since it’s now too far from the rest of its job."
}

test "a merged report that's corrected to three blocks away is split off, in one step" {
  set_time_limit(120s)
  tab = open_sheet(merged_job())
  merged = run_facts(tab)
  expect merged == ["#1 · A2 · 471 kg · due tomorrow · 2 reports", "07:02–08:13"]
  move_report(tab, 2, "A4")
  expect run_facts(tab) == merged and not tab.is_visible(split_notice(2))
  move_report(tab, 2, "A5")
  expect tab.texts(css(".waiting .facts")) == ["#2 · A5 · 471 kg · due tomorrow"]
  expect run_facts(tab) == ["#1 · A2 · 240 kg · due Mar 12", "07:02–07:44"]
  expect tab.is_visible(split_notice(2))
  tab.click("Undo")
  expect run_facts(tab) == merged and tab.count(css(".waiting .stop")) == 0
  tab.click(css(".run .title"))
  expect tab.has_text(css(".job"), "#2 Alder St at 4th Ave")
}

test "when a job's first report is corrected to a far corner, the rest stays in the run" {
  tab = open_sheet(merged_job())
  move_report(tab, 1, "K12")
  expect tab.texts(css(".waiting .facts")) == ["#1 · K12 · 240 kg · due Mar 12"]
  expect run_facts(tab) == ["#2 · A2 · 471 kg · due tomorrow", "07:02–08:13"]
  expect tab.is_visible(split_notice(1))
}

test "a report that's corrected away from a ticked-off job isn't repaired" {
  var sheet = merged_job()
  sheet.set_repaired(1, march(1))
  tab = open_sheet(sheet)
  move_report(tab, 2, "K12")
  go_to(tab, "Reports")
  expect tab.texts(css("tbody td:nth-child(3), .plan"))
    == ["K12", "Not in a run", "A2", "Repaired today"]
}
