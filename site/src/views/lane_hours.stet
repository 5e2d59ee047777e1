// The hours when roads have to stay open, and the form for adding some.
import widgets/dialog { AlertDialog }
import ../desk
import ../edits
import ../rules/grid { all_roads }
import ../rules/hours { Hours }
import ../rules/lanes { KeepOpen }
import ./clicks { is_single }
import ./hours_fields { HoursFields, TypedHours }

fn remove(rule: KeepOpen, click: PointerEvent) {
  if not is_single(click) { return }
  edits.remove_lane_hours(rule)
}

pub view LaneHours() {
  var is_adding = false
  live rules = desk.sheet.city.keep_open

  fn add(rule: KeepOpen) {
    @is_adding = false
    if not @rules.has(rule) { edits.add_lane_hours(rule) }
  }

  <section class="panel stack lanes">
    <header class="row">
      <hgroup>
        <h2>"Lane hours"</h2>
        <p>"A repair is flagged if any part of it falls when its road must stay open."</p>
      </hgroup>
      <button class="end" on.click={@is_adding = true}>"Add hours"</button>
    </header>
    if @rules.is_empty() { <p class="muted">"Any lane may be closed at any time."</p> }
    <ul class="list">
      for i, rule in @rules key i {
        title = "{rule.road.title()} stays open {rule.hours.label()}"
        <li>
          <div>{title}<small>{rule.reason}</small></div>
          <button class="ghost small" aria-label="Remove: {title}" on.click={remove(rule, event)}>
            "Remove"
          </button>
        </li>
      }
    </ul>
    if @is_adding {
      <RuleForm on.save={add(value)} on.close={@is_adding = false}/>
    }
  </section>
}

view RuleForm(on.save: KeepOpen, on.close) {
  var road_index = 0
  var typed = TypedHours(Hours { from: 7 * 60, to: 9 * 60 })
  var reason = ""

  fn submit() {
    hours = @typed.hours() else return
    on.save(KeepOpen { road: all_roads()[@road_index], hours, reason: @reason.trim() })
  }

  <AlertDialog aria-label="Keep a road open" on.close={on.close()}>
    <form on.submit={submit()}>
      <h2>"Keep a road open"</h2>
      <label>
        "Road"
        <select value={edit @road_index}>
          for i, road in all_roads() key i { <option value="{i}">{road.title()}</option> }
        </select>
      </label>
      <HoursFields typed={edit @typed} from_label="Every day from" to_label="Until"/>
      <label>"Reason" <input placeholder="Morning rush" value={edit @reason}/></label>
      <footer>
        <button type="button" on.click={on.close()}>"Cancel"</button>
        <button class="primary">"Save"</button>
      </footer>
    </form>
  </AlertDialog>
}
