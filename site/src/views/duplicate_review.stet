// Asks about the reports that look like duplicates, one pair at a time.
import icons { Icon }
import widgets/dialog { Dialog }
import ../desk
import ../edits
import ../rules/duplicates { Pair, likely_pairs }
import ../rules/jobs { Job }
import ./clicks { is_single }
import ./words

fn answer(pair: Pair, is_same: Bool, click: PointerEvent) {
  if not is_single(click) { return }
  if is_same { edits.merge(pair.first.id, pair.second.id) } else { edits.keep_apart(pair) }
}

pub view DuplicateReview() {
  var is_open = false
  live pairs = likely_pairs(desk.sheet)

  task close_when_done {
    run while @pairs.is_empty()

    @is_open = false
  }

  pair = @pairs.first() else return

  <button on.click={@is_open = true}>
    <Icon name={icons.merge}/>{@pairs.size.with_noun("possible duplicate", "possible duplicates")}
  </button>
  if @is_open {
    merged = pair.first.job.merged_with(pair.second.job)
    <Dialog aria-label="Possible duplicates" class="roomy" on.close={@is_open = false}>
      <div class="stack">
        <hgroup><h2>"Is this the same pothole?"</h2><p>"{@pairs.size} left to check"</p></hgroup>
        <div class="columns">
          <Candidate job={pair.first.job}/><Candidate job={pair.second.job}/>
        </div>
        <p class="outcome">
          "Merged, it takes {words.kg(merged.kg())} once, and is due {words.day_name(merged.promised(), desk.today)}."
        </p>
        <div class="row">
          <button class="ghost" on.click={@is_open = false}>"Later"</button>
          <button class="end" on.click={answer(pair, false, event)}>"Keep both"</button>
          <button class="primary" on.click={answer(pair, true, event)}>"Merge"</button>
        </div>
      </div>
    </Dialog>
  }
}

view Candidate(job: Job) {
  <div class="panel">
    <b>{words.job_name(job)}</b>
    for report in job.reports {
      <p class="muted">{words.report_facts(report, desk.today)}</p>
    }
  </div>
}
