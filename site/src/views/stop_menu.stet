// The ways to move or change a stop without dragging it.
import icons { Icon }
import widgets/menus { Menu, MenuItem }
import ../desk
import ../edits
import ../rules/stops { Slot, Stop }
import ./hold_up { ask_hold_up }
import ./planning { find_slot }
import ./words

pub view StopMenu(stop: Stop) {
  <Menu class="ghost icon small" aria-label="Options for {words.stop_name(stop)}">
    view label() { <Icon name={icons.ellipsis}/> }
    match stop.work {
      :refill(:fresh) => <MenuItem on.click={edits.set_refill(stop.id, :top_up)}>
        "Make it a top-up"
      </MenuItem>
      :refill(:top_up) => <MenuItem on.click={edits.set_refill(stop.id, :fresh)}>
        "Make it a fresh load"
      </MenuItem>
      :repair(_) => if stop.is_waiting() and desk.day_to_plan is not none {
        <MenuItem on.click={find_slot(stop.id)}>"Slot in where it fits best"</MenuItem>
      }
    }
    if stop.can_be_held_up() {
      <MenuItem on.click={ask_hold_up(stop)}>"Held up"</MenuItem>
    }
    for crew in desk.working_crews {
      slot = Slot { crew: crew.id, day: desk.day }
      if stop.slot != slot {
        <MenuItem on.click={edits.move_stop(stop.id, slot)}>"Give to {crew.name}"</MenuItem>
      }
    }
    if stop.slot is not none {
      <MenuItem on.click={edits.put_off(stop.id)}>"Put off by a day"</MenuItem>
      <MenuItem on.click={edits.move_stop(stop.id, none)}>"Take out of the run"</MenuItem>
    }
  </Menu>
}
