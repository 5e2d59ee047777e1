// Ways to clear out the sheet.
import widgets/dialog { confirm }
import widgets/toasts
import ../desk
import ../edits

fn forget_past() {
  count = edits.forget_past()
  toasts.show("Forgot {count.with_noun("finished repair", "finished repairs")} from before today.")
}

action clear_reports() {
  skip if running

  detail = "The crews, the plant and the lane hours stay."
  if await confirm(
    "Clear every report and run?",
    detail: detail,
    accept: "Clear",
    is_destructive: true,
  ) {
    edits.clear_reports()
    toasts.show("The sheet is ready for your own reports.")
  }
}

action load_example() {
  skip if running

  if await confirm(
    "Replace everything with the example?",
    accept: "Replace",
    is_destructive: true,
  ) {
    edits.load_example()
    desk.show_day(desk.today)
  }
}

pub view Housekeeping() {
  <section class="panel stack">
    <hgroup>
      <h2>"This sheet"</h2><p>"It’s saved in this browser as you work, and nowhere else."</p>
    </hgroup>
    <div class="row">
      <button on.click={clear_reports()}>"Clear all reports"</button>
      <button data-tip="Keeps any run that has a repair still to tick off" on.click={forget_past()}>
        "Forget finished repairs"
      </button>
      <button on.click={load_example()}>"Load the example"</button>
    </div>
  </section>
}
