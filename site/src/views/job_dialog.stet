// Everything about one pothole: its plan, its reports, and the others that it could be merged with.
import locale
import widgets/dialog { Dialog }
import widgets/toasts
import ../desk
import ../edits
import ../rules/duplicates { nearby }
import ../rules/hours { length }
import ../rules/jobs { Report }
import ../rules/promises { Promise }
import ./report_form { ReportForm }
import ./words

pub view JobDialog(promise: Promise) {
  live job = promise.job

  <Dialog aria-label={words.job_name(@job)} class="job roomy" on.close={desk.show_job(none)}>
    <div class="stack">
      <hgroup>
        <h2>{words.job_name(@job)}</h2>
        <p class.danger={promise.verdict == :missed}>
          {words.plan_for(promise, desk.sheet, desk.today)}
        </p>
      </hgroup>
      <dl class="stats">
        <div><dt>"Asphalt"</dt><dd>{words.kg(@job.kg())}</dd></div>
        <div><dt>"Work"</dt><dd>{length(@job.minutes())}</dd></div>
        <div><dt>"Promised by"</dt><dd>{locale.date(@job.promised())}</dd></div>
      </dl>
      <h3>{@job.reports.size.with_noun("report", "reports")}</h3>
      <ul class="list">
        for report in @job.reports {
          <ReportRow id={promise.stop.id} report={report} is_alone={@job.reports.size == 1}/>
        }
      </ul>
      if promise.stop.is_unmade() { <Neighbors id={promise.stop.id}/> }
      <div class="row">
        <button class="end" autofocus on.click={desk.show_job(none)}>"Close"</button>
      </div>
    </div>
  </Dialog>
}

view ReportRow(id: Int, report: Report, is_alone: Bool) {
  var is_correcting = false

  fn correct(corrected: Report) {
    @is_correcting = false
    if edits.correct_report(id, corrected) {
      toasts.show(
        "#{corrected.number} was split off and is waiting, since it’s now too far from the rest of its job."
      )
    }
  }

  fn delete() {
    if is_alone { desk.show_job(none) }
    edits.remove_report(id, report.number)
  }

  <li>
    <div>
      "#{report.number} {report.place.title()}"
      <small>{words.report_facts(report, desk.today)}</small>
    </div>
    <span class="actions">
      <button
        class="ghost small"
        aria-label="Correct #{report.number}"
        on.click={@is_correcting = true}
      >
        "Correct"
      </button>
      if not is_alone {
        <button
          class="ghost small"
          aria-label="Split off #{report.number}"
          on.click={edits.split_off(id, report.number)}
        >
          "Split off"
        </button>
      }
      <button class="ghost small" aria-label="Delete #{report.number}" on.click={delete()}>
        "Delete"
      </button>
    </span>
    if @is_correcting {
      <ReportForm existing={report} on.save={correct(value)} on.close={@is_correcting = false}/>
    }
  </li>
}

view Neighbors(id: Int) {
  live others = nearby(desk.sheet, id)

  // The merged job may take the other's place in a run, and the dialog follows it there.
  fn merge_with(other: Int) {
    edits.merge(id, other)
    if desk.sheet.stop(id) is none { desk.show_job(other) }
  }

  if @others.is_empty() { return }
  <h3>"Nearby"</h3>
  <ul class="list">
    for other in @others {
      <li>
        <div>
          {words.job_name(other.job)}
          for report in other.job.reports {
            <small>{words.report_facts(report, desk.today)}</small>
          }
        </div>
        <button
          class="small"
          aria-label="Merge with #{other.job.number()}"
          on.click={merge_with(other.id)}
        >
          "Merge"
        </button>
      </li>
    }
  </ul>
}
