import icons { Icon }
import widgets/toasts
import ../desk
import ../edits
import ../rules/jobs { Report }
import ./report_form { ReportForm }
import ./words

pub view NewReportButton() {
  var is_open = false

  fn add(report: Report) {
    @is_open = false
    id = edits.add_report(report)
    if desk.sheet.job(id) is some(job) {
      toasts.show("{words.job_name(job)} is waiting for a run.")
    }
  }

  <button class="primary" on.click={@is_open = true}>
    <Icon name={icons.plus}/>"Add a report"
  </button>
  if @is_open {
    <ReportForm on.save={add(value)} on.close={@is_open = false}/>
  }
}
