// The screen on which the week is planned, with a cell for each crew's run on each day.
import fields { Fields }
import icons { Icon }
import locale
import time { Date }
import extra/data_table { Column, column }
import widgets/toasts
import ../desk
import ../edits
import ../rules/hours { clock }
import ../rules/stops { Slot }
import ../rules/trucks { Crew }
import ../rules/week { days_of_week }
import ./past_runs { PastRuns }
import ./words

data CrewRow is Fields { id: Int, name: Text }

fn plan_week() {
  tally = edits.plan_week()
  toasts.show(
    "Planned {tally.in_time} in time and {tally.late} late, with {tally.waiting} still waiting."
  )
}

fn clear_week() { toasts.show(words.sent_back(edits.clear_week())) }

// A day's column has the date as its field.
fn day_column(day: Date, today: Date) -> Column {
  weekday = if day == today { "Today" } else { locale.date(day, :short_weekday) }
  column("{day}", "{weekday}, {locale.date(day, :month_and_day)}", has_data: false)
}

pub view WeekPlan(on.open: Date) {
  live columns = [column("name", "Crew", sortable: false, cell_class: "wrap")]
    + days_of_week(desk.today).map(day => day_column(day, desk.today))
  live table = data_table.table(
    desk.sheet.crews.map(crew => CrewRow { id: crew.id, name: crew.name }),
    row => "{row.id}",
    @columns,
    is_paged: false,
  )

  <div class="page">
    <PastRuns/>
    <section class="panel stack week">
      <header class="row">
        <hgroup>
          <h2>"This week"</h2>
          <p>
            "{desk.waiting.size.with_noun("repair is", "repairs are")} waiting. " "A run whose shift has begun is left alone."
          </p>
        </hgroup>
        <div class="row end">
          <button
            data-tip="Sends unmade repairs back to waiting, and drops the refills"
            on.click={clear_week()}
          >
            "Clear the week"
          </button>
          <button
            class="primary"
            data-tip="Plans the promises that can be kept first, and then the rest"
            disabled={desk.waiting.is_empty()}
            on.click={plan_week()}
          >
            <Icon name={icons.wand_sparkles}/>"Plan the week"
          </button>
        </div>
      </header>
      <data_table.Table table={@table} label="The week’s runs" empty="Add a crew under Setup.">
        view cell(row, field) {
          crew = desk.sheet.crew(row.id) else return
          if Date.parse(field) is some(day) {
            <RunCell crew={crew} day={day} on.open={on.open(day)}/>
          } else {
            <b class="crew-{words.color_number(crew)}"><i class="crew-dot"></i>{crew.name}</b>
          }
        }
      </data_table.Table>
    </section>
  </div>
}

view RunCell(crew: Crew, day: Date, on.open) {
  live run = desk.sheet.run(crew, day)
  live is_off = not crew.calendar.works_on(day)
  live missed = desk.all_promises.count(
    promise => promise.verdict == :missed and promise.stop.slot == Slot { crew: crew.id, day }
  )

  <button
    class="plain cell crew-{words.color_number(crew)}"
    class.off={@is_off}
    on.click={on.open()}
  >
    <span class="sr-only">"{crew.name}, {locale.date(day, :weekday)}: "</span>
    if @is_off {
      <span class="fact">"Off"</span>
    } else if @run.visits.is_empty() {
      <span class="fact muted">"No repairs"</span>
    } else {
      <b class="fact">{@run.repair_count().with_noun("repair", "repairs")}</b>
      <span class="fact">{words.kg(@run.kg())}</span>
      <span class="fact">"Back at {clock(@run.returns)}"</span>
      if @missed > 0 { <b class="fact danger">"{@missed} missed"</b> }
    }
  </button>
}
