// Reports as a CSV file, to bring in from a call center or take out to a spreadsheet.
import csv
import time { Date }
import ./grid { Along, Corner, Place }
import ./jobs { Depth, Report, Width }
import ./sheet { Sheet }

type Position = Text where Corner.parse(it) is not none, "must be from A1 to L16"

data Row {
  position: Position,
  along: Along,
  width_cm: Width,
  depth_cm: Depth,
  promised: Date,
  note: Text = "",
}

Row is csv.Csv

fn row_for(report: Report) -> Row {
  Report { place, width_cm, depth_cm, promised, note, .. } = report
  Row { position: place.corner.code(), along: place.along, width_cm, depth_cm, promised, note }
}

fn Row.report(self) -> Report {
  place = Place {
    corner: Corner.parse(@position) else panic("a Position is on the grid"),
    along: @along,
  }

  Report {
    number: 0,
    place,
    width_cm: @width_cm,
    depth_cm: @depth_cm,
    promised: @promised,
    note: @note,
  }
}

fn column_name(heading: Str) -> Text { heading.trim().lower_ascii() }

// The file's reports, and the headings of the columns that a report has no use for.
fn read_reports(text: Str) -> (List<Report>, List<Text>) {
  options = csv.RecordOptions { allow_missing: ["note"], trim_cells: true, unescape_formulas: true }
  separator = csv.guess_separator(text)
  strict = csv.repair(text, separator, csv.Leniency { trim_around_quotes: true })
  var rows = csv.named_reader(strict, separator), reports = List<Report>()
  ignored = rows.names
    .filter(heading => not csv.column_names<Row>().has(column_name(heading)))
    .map(heading => copy heading.trim())
  rows.rename_columns(column_name)
  while rows.next() { reports.push(rows.decode<Row>(options).report()) }
  (reports, ignored)
}

// `ignored` has the headings of the columns that weren't read.
pub data Imported { added: Int, skipped: Int, ignored: List<Text> = [] }

// One bad row fails the whole file.
pub fn add_to(edit sheet: Sheet, text: Str) -> Imported {
  (reports, ignored) = read_reports(text)
  added = add_unknown(edit sheet, reports)
  Imported { added, skipped: reports.size - added, ignored }
}

// A row is skipped if an earlier import read it or the sheet has it, so that a file which has grown
// can be imported again. Returns how many were added.
fn add_unknown(edit sheet: Sheet, rows: [Report]) -> Int {
  claim every row in rows { sheet.imported.has(row) }
  claim every row in old sheet.imported { sheet.imported.has(row) }
  claim sheet.stops.size == old sheet.stops.size + result
  claim result <= rows.count(row => not (old sheet.imported).has(row))

  // Importing a file again adds nothing.
  claim if rows.all(row => (old sheet.imported).has(row)) { sheet.stops == old sheet.stops }

  present = Set.of(
    sheet.stops
      .filter_map(stop => stop.job())
      .flat_map(job => job.reports.map(report => Report { ..report, number: 0 }))
  )
  unknown = rows.filter(row => not sheet.imported.has(row) and not present.has(row))
  for report in unknown { sheet.add_report(report) }
  sheet.remember_imported(rows)
  unknown.size
}

// The reports of the holes that haven't been repaired.
pub fn write(sheet: Sheet) -> Text {
  var file = csv.Writer.for_people(',')
  file.write_header<Row>()
  for job in sheet.stops.filter_map(stop => stop.unmade_job()) {
    for report in job.reports {
      file.write_record(row_for(report)) catch _ { panic("a Row fits its own header") }
    }
  }

  // Excel needs this mark to read the file as UTF-8.
  "\u{feff}{file.take_text()}"
}
