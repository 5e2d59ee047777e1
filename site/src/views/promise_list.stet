// The promises that the plan misses, and those that it hasn't got to yet.
import icons { Icon }
import locale
import ../desk
import ../rules/promises { Promise, Verdict }
import ./job_table { JobTable }

pub fn promises_that_are(verdict: Verdict) -> List<Promise> {
  desk.all_promises.filter(promise => promise.verdict == verdict)
}

pub view PromiseList() {
  live missed = promises_that_are(:missed)
  live to_plan = promises_that_are(:to_plan)

  <div class="page">
    <dl class="stats panel screen-only">
      <div><dt>"Will be missed"</dt><dd class.danger={@missed.size > 0}>"{@missed.size}"</dd></div>
      <div><dt>"Still to plan"</dt><dd>"{@to_plan.size}"</dd></div>
      <div><dt>"Planned in time"</dt><dd>"{promises_that_are(:kept).size}"</dd></div>
      <div><dt>"Repaired"</dt><dd>"{promises_that_are(:repaired).size}"</dd></div>
    </dl>
    <section class="panel stack missed">
      <header class="row">
        <hgroup>
          <h2>"Promises that will be missed"</h2>
          <p>
            "As of {locale.date(desk.today)}. " "Each is planned too late, is flagged in its run, is due and has no run, or can’t be repaired in time."
          </p>
        </hgroup>
        <button class="end screen-only" on.click={Window.print()}>
          <Icon name={icons.printer}/>"Print"
        </button>
      </header>
      <JobTable promises={@missed} label="Missed promises" empty="None, as the plan stands."/>
    </section>
    <section class="panel stack to-plan">
      <hgroup>
        <h2>"Still to plan"</h2><p>"These will be missed too, unless they get a run in time."</p>
      </hgroup>
      <JobTable
        promises={@to_plan}
        label="Promises still to plan"
        empty="There’s nothing more to plan."
      />
    </section>
  </div>
}
