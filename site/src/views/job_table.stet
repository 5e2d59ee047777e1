// A table of jobs, each with its promise and its plan.
import fields { Fields }
import locale
import time { Date }
import extra/data_table { column }
import ../desk
import ../rules/promises { Promise }
import ./words

pub data JobRow is Fields {
  id: Int,
  reports: Text,
  place: Text,
  position: Text,
  kg: Int,
  promised: Date,
  plan: Text,
  is_missed: Bool,
}

pub fn row_for(promise: Promise) -> JobRow {
  job = promise.job
  JobRow {
    id: promise.stop.id,
    reports: words.report_numbers(job),
    place: job.place().title(),
    position: job.place().corner.code(),
    kg: job.kg(),
    promised: job.promised(),
    plan: words.plan_for(promise, desk.sheet, desk.today),
    is_missed: promise.verdict == :missed,
  }
}

// Only a table that's searched is split into pages, so that the others print whole.
pub view JobTable(promises: [Promise], label: Str, empty: Str, has_search: Bool = false) {
  live columns = [
    column("place", "Pothole"),
    column("reports", "Reports"),
    column("position", "Grid"),
    column("kg", "Asphalt", numeric: true),
    column("promised", "Promised by"),
    column("plan", "Plan", cell_class: "wrap"),
  ]
  live table = data_table.table(
    promises.map(promise => row_for(promise)),
    row => "{row.id}",
    @columns,
    is_paged: has_search,
  )

  if has_search { <data_table.Search table={@table} label="Search"/> }
  <data_table.Table table={@table} label={label} empty={empty}>
    view cell(row, field) {
      match field {
        "place" => <button class="link" on.click={desk.show_job(row.id)}>{row.place}</button>
        "kg" => "{words.kg(row.kg)}"
        "promised" => "{locale.date(row.promised)}"
        "plan" => <span class="plan" class.danger={row.is_missed}>{row.plan}</span>
        else => "{@table.cell_text(row, field)}"
      }
    }
  </data_table.Table>
  if has_search { <data_table.Footer table={@table}/> }
}
