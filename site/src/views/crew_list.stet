// The crews, and the form for adding or changing one.
import locale
import widgets/dialog { AlertDialog }
import widgets/toasts
import ../desk
import ../edits
import ../rules/calendar { Calendar, Weekday, Weekdays }
import ../rules/hours { Hours, length }
import ../rules/trucks { Capacity, Crew, HotMinutes }
import ./hours_fields { HoursFields, TypedHours }
import ./words

// No crew on a sheet has this id, so saving it adds one.
const new_crew = Crew {
  id: 0,
  name: "",
  capacity_kg: 1000,
  hot_minutes: 180,
  shift: Hours { from: 7 * 60, to: 15 * 60 },
}

pub view CrewList() {
  var editing: Crew? = none

  fn save(crew: Crew) {
    @editing = none
    count = edits.save_crew(crew)
    if count > 0 { toasts.show(words.sent_back(count)) }
  }

  <section class="panel stack crews">
    <header class="row">
      <hgroup>
        <h2>"Crews"</h2>
        <p>
          "Each leaves the plant with a full truck as its shift starts. " "To switch one date to off or working, open it under Dispatch."
        </p>
      </hgroup>
      <button class="end" on.click={@editing = new_crew}>"Add a crew"</button>
    </header>
    <ul class="list">
      for crew in desk.sheet.crews {
        <li class="crew-{words.color_number(crew)}">
          <div>
            <span><i class="crew-dot"></i>{crew.name}</span>
            <small>
              "{crew.shift.label()} · {words.kg(crew.capacity_kg)} · hot for {length(crew.hot_minutes)}"
            </small>
            <small class="working-days">{words.working_days(crew.calendar, desk.today)}</small>
          </div>
          <span class="actions">
            <button class="ghost small" aria-label="Change {crew.name}" on.click={@editing = crew}>
              "Change"
            </button>
            <button
              class="ghost small"
              aria-label="Remove {crew.name}"
              disabled={desk.sheet.crews.size == 1}
              on.click={edits.remove_crew(crew.id)}
            >
              "Remove"
            </button>
          </span>
        </li>
      }
    </ul>
    if @editing is some(crew) {
      <CrewForm key={crew.id} crew={crew} on.save={save(value)} on.close={@editing = none}/>
    }
  </section>
}

view CrewForm(crew: Crew, on.save: Crew, on.close) {
  var name = crew.name
  var capacity_kg: Capacity? = crew.capacity_kg
  var hot_minutes: HotMinutes? = crew.hot_minutes
  var shift = TypedHours(crew.shift)
  var weekdays: List<Weekday> = crew.calendar.weekdays

  fn filled_in() -> Crew? {
    // Another tab may have switched a date since the form was opened.
    latest = desk.sheet.crew(crew.id) else crew
    Crew {
      id: crew.id,
      name: @name.trim(),
      capacity_kg: try @capacity_kg,
      hot_minutes: try @hot_minutes,
      shift: try @shift.hours(),
      calendar: Calendar { ..latest.calendar, weekdays: try Weekdays.of(@weekdays.sorted()) },
    }
  }

  <AlertDialog aria-label="Crew" on.close={on.close()}>
    <form on.submit={if filled_in() is some(changed) { on.save(changed) }}>
      <h2>"Crew"</h2>
      <label>"Name" <input required value={edit @name}/></label>
      <div class="pair">
        <label>
          "Truck carries (kg)" <input required inputmode="numeric" value={edit @capacity_kg}/>
        </label>
        <label>
          "Mix stays hot (min)" <input required inputmode="numeric" value={edit @hot_minutes}/>
        </label>
      </div>
      <HoursFields typed={edit @shift} from_label="Shift starts" to_label="Shift ends"/>
      <WeekdayFields weekdays={edit @weekdays}/>
      <footer>
        <button type="button" on.click={on.close()}>"Cancel"</button>
        <button class="primary" disabled={@name.is_blank() or @weekdays.is_empty()}>"Save"</button>
      </footer>
    </form>
  </AlertDialog>
}

view WeekdayFields(edit weekdays: List<Weekday>) {
  fn set(weekday: Weekday, is_working: Bool) {
    @weekdays.retain(other => other != weekday)
    if is_working { @weekdays.push(weekday) }
  }

  <fieldset>
    <legend>"Working days"</legend>
    <div class="row">
      for weekday in 1..=7 {
        <label>
          <input
            type="checkbox"
            aria-label={locale.weekday_name(weekday)}
            checked={@weekdays.has(weekday)}
            on.change={set(weekday, checked)}
          />
          {locale.weekday_name(weekday, short: true)}
        </label>
      }
    </div>
    if @weekdays.is_empty() {
      <small class="danger">"A crew works on at least one weekday."</small>
    }
  </fieldset>
}
