// Every job on the sheet, with the way in and out for a file of reports.
import browser
import csv
import icons { Icon }
import uploads { DropZone, FileButton }
import ../desk
import ../edits
import ../rules/report_file { Imported }
import ./duplicate_review { DuplicateReview }
import ./job_table { JobTable }
import ./new_report { NewReportButton }

fn summary(imported: Imported) -> Text {
  var text = "Added {imported.added.with_noun("report", "reports")}"
  if imported.skipped > 0 {
    text.add(", and skipped {imported.skipped} already here or imported before")
  }

  if not imported.ignored.is_empty() {
    names =
      imported.ignored.map(name => if name.is_empty() { "one with no heading" } else { "“{name}”" })
    text.add(". Ignored {names.size.with_noun("column", "columns")}: {names.join(", ")}")
  }

  "{text}."
}

// Some of the messages are whole sentences, and some aren't.
fn refusal(error: csv.RecordError) -> Text {
  message = "{error.message}"
  hint = if error.hint.is_empty() { "" } else { " ({error.hint})" }
  "Refused for “{error.column}” on line {error.line}: {message.strip_suffix(".") else message}{hint}."
}

// Returns what to tell the dispatcher.
fn import_text(text: Str) -> Text {
  match edits.import_reports(text) {
    :imported(imported) => summary(imported)
    :bad_row(error) => refusal(error)
    :not_csv(error) => "Refused: {error}."
  }
}

data Outcome { file_name: Text, text: Text }

// What became of each file in the latest import. It outlasts a visit to another screen.
var outcomes = List<Outcome>()

action import_files(files: List<File>) {
  queue if running

  @outcomes.clear()
  for file in files {
    text = if await Files.read_text(file) is some(found) {
      import_text(found)
    } else {
      "Refused: save the file as CSV in UTF-8."
    }

    @outcomes.push(Outcome { file_name: Files.name(file), text })
  }
}

pub view ReportList() {
  <DropZone class="page" on.files={import_files(value)}>
    <div class="row">
      <FileButton accept=".csv,text/csv" multiple={false} on.files={import_files(value)}>
        <Icon name={icons.upload}/>"Import CSV"
      </FileButton>
      <button on.click={Files.download(File([report_file.write(desk.sheet)], "open-reports.csv"))}>
        <Icon name={icons.download}/>"Export open reports"
      </button>
      <div class="end"><DuplicateReview/></div>
      <NewReportButton/>
    </div>
    for i, outcome in @outcomes key i {
      <p class="notice" role="alert">
        <b>{outcome.file_name}</b> " · " <span>{outcome.text}</span>
      </p>
    }
    <section class="panel stack">
      <JobTable
        promises={desk.all_promises}
        label="Reports"
        empty="There are no reports yet."
        has_search
      />
    </section>
    <p class="muted">
      "A file to import has the header "
      <code>"position, along, width_cm, depth_cm, promised, note"</code>
      " and rows such as " <code>"F7, street, 60, 8, {desk.today}, By the curb"</code> "."
    </p>
  </DropZone>
}
