import json
import ./drawn { Pick }
import ./fixtures { march, report, sheet_of }

test "a report reads back, and isn't added a second time" (any_report: Report) {
  note = each("", "=1+1", "Deep, \"very\"")
  var sheet = sheet_of([Report { ..any_report, note }])
  var other = sheet_of([])
  expect add_to(edit other, write(sheet)) == Imported { added: 1, skipped: 0 }
  expect add_to(edit other, write(sheet)) == Imported { added: 0, skipped: 1 }
  sheet.remember_imported([Report { ..any_report, number: 0, note }])
  expect other == sheet
}

test "every report of a merged job is exported, and none of them is imported again" {
  unmerged = sheet_of([report(1), report(2, due: 3)])
  var merged = copy unmerged
  merged.merge_into(1, 2)
  expect write(merged) == write(unmerged)
  expect add_to(edit merged, write(unmerged)) == Imported { added: 0, skipped: 2 }
}

test "a quoted note may follow a space, as the cells do in the page's example" {
  var sheet = sheet_of([])
  header = "position, along, width_cm, depth_cm, promised, note"
  _ = add_to(edit sheet, "{header}\nF7, street, 60, 8, 2027-03-05, \"By the curb, 6\"\" deep\"\n")
  expect sheet.job(1)?.reports.first()?.note == "By the curb, 6\" deep"
}

// There are few calls, so that files overlap. Each differs from the first in just one value.
type Call = Int where 0 <= it <= 6
type Calls = List<Call> where it.size <= 5

fn report_of(call: Call) -> Report {
  [
    report(0),
    report(0, at: "A2"),
    report(0, along: :avenue),
    Report { ..report(0), width_cm: 80 },
    report(0, depth_cm: 5),
    report(0, due: 3),
    Report { ..report(0), note: "Deep" },
  ][call]
}

type Step =
  | import_file(Calls)
  | add_by_hand(Call)
  | correct(Pick, Call)
  | delete(Pick)
  | merge(Pick, Pick)
  | repair_and_forget(Pick)
  | reload
  | clear

type Steps = List<Step> where it.size <= 20

fn unnumbered_reports(sheet: Sheet) -> List<Report> {
  sheet.stops
    .filter_map(stop => stop.job())
    .flat_map(job => job.reports.map(one => Report { ..one, number: 0 }))
}

// The id of a stop, and the number of its first report. An empty sheet has no such stop.
fn picked(sheet: Sheet, pick: Pick) -> (Int, Int) {
  stop = sheet.stops.get(pick % max(1, sheet.stops.size)) else return (0, 0)
  (stop.id, stop.job()?.number() else panic("these sheets have no refills"))
}

test "an import adds just the rows that no import has read, and that the sheet doesn't have" (
  first_file: Calls,
  steps: Steps,
) {
  var sheet = sheet_of([]), seen = List<Report>()
  for step in [Step.import_file(first_file)] + steps + [Step.import_file(first_file)] {
    match step {
      :import_file(calls) => {
        rows = calls.map(report_of)
        before = unnumbered_reports(sheet)
        unseen = rows.filter(row => not seen.has(row) and not before.has(row))
        imported = add_to(edit sheet, write(sheet_of(rows)))
        expect unnumbered_reports(sheet) == before + unseen
        expect imported.added == unseen.size and imported.skipped == rows.size - unseen.size
        seen += rows
      }
      :add_by_hand(call) => sheet.add_report(report_of(call))
      :correct(pick, call) => {
        (id, number) = picked(sheet, pick)
        sheet.correct_report(id, Report { ..report_of(call), number })
      }
      :delete(pick) => {
        (id, number) = picked(sheet, pick)
        sheet.remove_report(id, number)
      }
      :merge(stays, goes) => sheet.merge_into(picked(sheet, stays).0, picked(sheet, goes).0)
      :repair_and_forget(pick) => {
        sheet.set_repaired(picked(sheet, pick).0, march(1))
        _ = sheet.forget_before(march(2))
      }
      :reload => sheet = json.decode<Sheet>(json.encode(sheet))
      :clear => {
        sheet.clear_reports()
        seen.clear()
      }
    }
  }
}

type Heading = Int where 0 <= it <= 5
type Column = Int where 0 <= it <= 5

test "each column is either read or named as ignored, wherever it stands" (
  extras: List<(Heading, Column)>,
) {
  needed: List<Text> = ["Position", " along", "width_cm ", "DEPTH_CM", "promised"]
  var header = copy needed
  var row: List<Text> = ["A1", "street", "100", "10", "2027-03-10"]
  for (choice, column) in extras {
    heading = [" Note", "notes", "Ward", " width", "número", ""][choice]
    if header.has(heading) { continue }
    header.insert(column, heading)
    row.insert(column, "extra")
  }

  var sheet = sheet_of([])
  imported = add_to(edit sheet, "{header.join(",")}\n{row.join(",")}")
  unread = header.filter(heading => not needed.has(heading) and heading != " Note")
  expect imported.ignored == unread.map(heading => copy heading.trim())
  note = if header.has(" Note") { "extra" } else { "" }
  expect sheet.job(1)?.reports.first() == Report { ..report(1), note }
}
