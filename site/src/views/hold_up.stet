// Asks how many minutes a repair has lost. It's drawn apart from the repair's card, which can be
// dragged, and which goes when the day moves on at midnight.
import widgets/dialog { AlertDialog }
import ../desk
import ../edits
import ../rules/stops { HeldMinutes, Stop }
import ./words

var asked: Stop? = none

pub fn ask_hold_up(stop: Stop) { @asked = stop }

pub view HoldUpDialog() {
  if @asked is some(stop) {
    <HoldUpForm key={stop.id} stop={stop} on.close={@asked = none}/>
  }
}

view HoldUpForm(stop: Stop, on.close) {
  var typed = "{stop.held_minutes}"
  var has_tried = false
  live minutes = read_minutes(@typed)
  live is_refused = @has_tried and @minutes is none

  // Another tab may have moved the repair, or ticked it off, since the form was opened.
  live has_gone = not (desk.sheet.stop(stop.id) is some(latest)
    and latest.is_unmade()
    and latest.slot == stop.slot)

  fn submit() {
    @has_tried = true
    lost = @minutes else return
    edits.set_hold_up(stop.id, lost)
    on.close()
  }

  <AlertDialog aria-label="Hold-up" on.close={on.close()}>
    <form on.submit={submit()}>
      <hgroup>
        <h2>{words.stop_name(stop)}</h2>
        <p>"How long is this repair held up in all? 0 removes the hold-up."</p>
      </hgroup>
      <label>
        "Minutes lost"
        <input autofocus inputmode="numeric" aria-invalid={@is_refused} value={edit @typed}/>
      </label>
      if @has_gone {
        <p class="danger" role="alert">"This repair is no longer to be made in that run."</p>
      } else if @is_refused {
        <p class="danger" role="alert">"A hold-up is a whole number of minutes, from 0 to 240."</p>
      }
      <footer>
        <button type="button" on.click={on.close()}>"Cancel"</button>
        <button class="primary" disabled={@has_gone}>"Save"</button>
      </footer>
    </form>
  </AlertDialog>
}

fn read_minutes(typed: Str) -> HeldMinutes? { HeldMinutes.of(try typed.trim().to_int()) }
