// Every job on the sheet, with the way in and out for a file of reports.
import browser
import icons { Icon }
import uploads { DropZone, FileButton }
import ../desk
import ../rules/report_file { Imported }
import ./duplicate_review { DuplicateReview }
import ./job_table { JobTable }
import ./new_report { NewReportButton }

fn summary(imported: Imported) -> Text {
  var text = "Added {imported.added.with_noun("report", "reports")}"
  if imported.skipped > 0 {
    text.add(", and skipped {imported.skipped} already here or imported before")
  }

  if not imported.ignored.is_empty() {
    names =
      imported.ignored.map(name => if name.is_empty() { "one with no heading" } else { "“{name}”" })
    text.add(". Ignored {names.size.with_noun("column", "columns")}: {names.join(", ")}")
  }

  "{text}."
}

// Returns what to tell the dispatcher.
fn import_text(text: Str) -> Text {
  desk.change(sheet => {
    imported = report_file.add_to(edit sheet, text) catch e { return "Nothing was imported: {e}" }
    summary(imported)
  })
}

pub view ReportList() {
  var outcome = ""

  action import_file(file: File) {
    queue if running

    text = await Files.read_text(file)
    @outcome = if text is some(found) {
      import_text(found)
    } else {
      "Nothing was imported: save the file as CSV in UTF-8."
    }
  }

  <DropZone class="page" on.files={for file in value { import_file(file) }}>
    <div class="row">
      <FileButton
        accept=".csv,text/csv"
        multiple={false}
        on.files={for file in value { import_file(file) }}
      >
        <Icon name={icons.upload}/>"Import CSV"
      </FileButton>
      <button on.click={Files.download(File([report_file.write(desk.sheet)], "open-reports.csv"))}>
        <Icon name={icons.download}/>"Export open reports"
      </button>
      <div class="end"><DuplicateReview/></div>
      <NewReportButton/>
    </div>
    if not @outcome.is_empty() { <p class="notice" role="alert">{@outcome}</p> }
    <section class="panel stack">
      <JobTable
        promises={desk.all_promises}
        label="Reports"
        empty="There are no reports yet."
        has_search
      />
    </section>
    <p class="muted">
      "A file to import has the header "
      <code>"position, along, width_cm, depth_cm, promised, note"</code>
      " and rows such as " <code>"F7, street, 60, 8, {desk.today}, By the curb"</code> "."
    </p>
  </DropZone>
}
