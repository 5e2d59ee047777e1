// Each crew's day along a time line: the mix on its truck, when that's cold, and its stops.
import icons { Icon }
import ../desk
import ../rules/hours { clock }
import ../rules/runs { Run }
import ./words

const most_hour_labels = 8

data Span { from: Int, to: Int }

// The whole hours that hold every shift and every run.
fn span_of(runs: [Run]) -> Span {
  from = runs.map(run => Int(run.crew.shift.from)).min() else 0
  to = runs.map(run => max(run.crew.shift.end(), run.returns)).max() else 60
  Span { from: from / 60 * 60, to: to.ceil_div(60) * 60 }
}

fn Span.percent(self, minutes: Int) -> F64 { F64(minutes) * 100.0 / F64(@to - @from) }
fn Span.left(self, minute: Int) -> F64 { @percent(minute - @from) }

fn Span.labeled_times(self) -> List<Int> {
  step = (@to - @from).ceil_div(60 * most_hour_labels) * 60
  List.filled_by((@to - @from).ceil_div(step), i => @from + i * step)
}

// The outline of the load, in minutes across and in kilograms down from a full truck.
fn load_path(run: Run) -> Text {
  full = run.crew.capacity_kg
  var path = "M{run.crew.shift.from} {full}V0"
  for visit in run.visits {
    path.add("H{visit.starts}L{visit.ends()} {full - visit.departure.load.kg}")
  }

  "{path}H{run.returns}V{full}"
}

// From each time that the mix goes cold, until the next fresh load or else the end of the day.
fn cold_spans(run: Run) -> List<Span> {
  var spans = List<Span>(), hot_until = run.crew.fresh_load(run.crew.shift.from).hot_until
  for visit in run.visits {
    if visit.departure.load.hot_until == hot_until { continue }
    spans.push(Span { from: hot_until, to: visit.starts })
    hot_until = visit.departure.load.hot_until
  }

  spans.push(Span { from: hot_until, to: max(run.returns, run.crew.shift.end()) })
  spans.filter(span => span.from < span.to)
}

pub view DayChart() {
  live span = span_of(desk.runs)

  <section class="panel chart" aria-label="Time line">
    <div class="hours">
      for minute in @span.labeled_times() {
        <span style.left="{@span.left(minute)}%">{clock(minute)}</span>
      }
    </div>
    for run in desk.runs key run.crew.id {
      if desk.is_off(run.crew) and run.visits.is_empty() {
        <p class="line crew-{words.color_number(run.crew)}">
          <b>{run.crew.name}</b><small>"Off"</small>
        </p>
      } else {
        <CrewLine run={run} span={@span}/>
      }
    }
    <ul class="legend">
      <li><i class="key-load"></i>"Mix on the truck"</li>
      <li><i class="key-cold"></i>"Too cold to lay"</li>
      <li><i class="key-refill"></i>"Refill"</li>
      <li><i class="key-flagged"></i>"Flagged"</li>
    </ul>
  </section>
}

view CrewLine(run: Run, span: Span) {
  crew = run.crew

  <div class="line crew-{words.color_number(crew)}">
    <p><b>{crew.name}</b><small>"{words.kg(crew.capacity_kg)} truck"</small></p>
    <div class="plot">
      <div
        class="shift"
        style.left="{span.left(crew.shift.from)}%"
        style.width="{span.percent(crew.shift.end() - crew.shift.from)}%"
      ></div>
      <svg
        viewBox="{span.from} 0 {span.to - span.from} {crew.capacity_kg}"
        preserveAspectRatio="none"
        aria-hidden="true"
      >
        <path class="load" d={load_path(run)}/>
      </svg>
      for cold in cold_spans(run) key cold.from {
        <div
          class="cold"
          style.left="{span.left(cold.from)}%"
          style.width="{span.percent(cold.to - cold.from)}%"
        >
          <Icon name={icons.snowflake}/><span>{clock(cold.from)}</span>
        </div>
      }
      for i, visit in run.visits key visit.stop.id {
        <div
          class="bar"
          class.refill={not visit.stop.is_repair()}
          class.flagged={visit.is_flagged()}
          style.left="{span.left(visit.starts)}%"
          style.width="{span.percent(visit.ends() - visit.starts)}%"
          data-tip="{words.times(visit)} {words.stop_name(visit.stop)}"
        >
          "{i + 1}"
        </div>
      }
    </div>
  </div>
}
