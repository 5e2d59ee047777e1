// The sheets that the crews take with them, one to a printed page.
import icons { Icon }
import locale
import widgets/toasts
import ../desk
import ../edits
import ../rules/hours { clock }
import ../rules/runs { Run, Visit }
import ./day_picker { DayPicker }
import ./words

fn instruction(visit: Visit) -> Text {
  (before, after) = (visit.arrival.load, visit.departure.load)
  deadline = clock(after.hot_until)
  match visit.stop.work {
    :repair(job) => {
      hole = "{job.place().corner.code()} · {words.report_numbers(job)}"
      "{hole} · Lay {words.kg(job.kg())}, leaving {words.kg(after.kg)}."
    }
    :refill(:fresh) =>
      "Tip out {words.kg(before.kg)} and load {words.kg(after.kg)}. Lay it by {deadline}."
    :refill(:top_up) =>
      "Add {words.kg(after.kg - before.kg)}. It still has to be laid by {deadline}."
  }
}

fn set_repaired(id: Int, is_repaired: Bool) {
  if is_repaired { return edits.tick_off([id]) }
  count = edits.untick(id)
  if count > 0 { toasts.show(words.sent_back(count)) }
}

pub view JobSheets() {
  live runs = desk.runs.filter(run => not run.visits.is_empty())

  <div class="page">
    <div class="row screen-only">
      <DayPicker/>
      <button class="primary end" disabled={@runs.is_empty()} on.click={Window.print()}>
        <Icon name={icons.printer}/>"Print"
      </button>
    </div>
    for crew in desk.sheet.crews {
      if desk.is_off(crew) { <p class="notice screen-only">{words.day_off(crew)}</p> }
    }
    for run in @runs key run.crew.id { <JobSheet run={run}/> }
    if @runs.is_empty() {
      <p class="empty">"No crew has a stop on this day. Plan the runs under Dispatch."</p>
    }
  </div>
}

view JobSheet(run: Run) {
  crew = run.crew
  load = crew.fresh_load(crew.shift.from)

  <article class="panel crew-{words.color_number(crew)}">
    <header class="row">
      <hgroup><h2>"{crew.name}’s run"</h2><p>{words.run_summary(run)}</p></hgroup>
      <b class="end">{locale.date(desk.day, :full)}</b>
    </header>
    <p class="step">
      <time>{clock(crew.shift.from)}</time>
      <span class="instruction">
        "Leave the plant with {words.kg(load.kg)}. Lay it by {clock(load.hot_until)}."
      </span>
    </p>
    <ol>
      for i, visit in run.visits key visit.stop.id { <Step visit={visit} number={i + 1}/> }
    </ol>
    <p class="step"><time>{clock(run.returns)}</time>"Back at the plant."</p>
  </article>
}

view Step(visit: Visit, number: Int) {
  stop = visit.stop

  <li class="step" class.refill={not stop.is_repair()}>
    <time>{words.times(visit)}</time>
    <div>
      <h3>"{number}. {stop.job().map(job => job.place().title()) else words.stop_name(stop)}"</h3>
      <p class="instruction">{instruction(visit)}</p>
      if words.not_before(visit) is some(text) { <p class="caution">{text}</p> }
      <Cautions visit={visit}/>
    </div>
    if stop.is_repair() {
      <label>
        <input
          type="checkbox"
          aria-label="Repaired {words.stop_name(stop)}"
          disabled={desk.day > desk.today}
          checked={stop.is_repaired()}
          on.change={set_repaired(stop.id, checked)}
        />
        "Repaired"
      </label>
    }
  </li>
}

// A crew that's running late needs the road's hours, even where the plan keeps clear of them.
view Cautions(visit: Visit) {
  job = visit.stop.job() else return

  for report in job.reports {
    if not report.note.is_empty() { <p class="muted">{report.note}</p> }
  }
  for i, rule in desk.sheet.city.keep_open key i {
    if rule.applies_to(job) {
      <p class="caution">"Keep {rule.road.title()} open {rule.hours.label()}."</p>
    }
  }
  if visit.starts > visit.arrival.time {
    <p class="caution">
      "Arrive at {clock(visit.arrival.time)}, and wait until {clock(visit.starts)} to close the lane."
    </p>
  }
  if visit.stop.held_minutes > 0 { <p class="caution">{words.held_up(visit.stop)}</p> }
  for flag in words.flags(visit) {
    <p class="caution danger">"Check with dispatch: {flag.text}."</p>
  }
}
