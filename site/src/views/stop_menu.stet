// The ways to move or change a stop without dragging it.
import icons { Icon }
import widgets/menus { Menu, MenuItem }
import widgets/toasts
import ../desk
import ../rules/hours { days_after }
import ../rules/planner { slot_in }
import ../rules/stops { Slot, Stop }
import ../rules/trucks { Refill }
import ./words

fn find_slot(id: Int) {
  day = desk.day
  if not desk.change(sheet => slot_in(edit sheet, id, day)) {
    toasts.show("No run on this day can take it and be free of flags.", kind: :warning)
  }
}

fn set_refill(id: Int, kind: Refill) { desk.change(sheet => sheet.set_refill(id, kind)) }

fn move_to(id: Int, slot: Slot?) { desk.change(sheet => sheet.move_stop(id, slot)) }

pub view StopMenu(stop: Stop) {
  <Menu class="ghost icon small" aria-label="Options for {words.stop_name(stop)}">
    view label() { <Icon name={icons.ellipsis}/> }
    match stop.work {
      :refill(:fresh) => <MenuItem on.click={set_refill(stop.id, :top_up)}>
        "Make it a top-up"
      </MenuItem>
      :refill(:top_up) => <MenuItem on.click={set_refill(stop.id, :fresh)}>
        "Make it a fresh load"
      </MenuItem>
      :repair(_) => if stop.is_waiting() {
        <MenuItem on.click={find_slot(stop.id)}>"Slot in where it fits best"</MenuItem>
      }
    }
    for crew in desk.sheet.crews {
      slot = Slot { crew: crew.id, day: desk.day }
      if stop.slot != slot {
        <MenuItem on.click={move_to(stop.id, slot)}>"Give to {crew.name}"</MenuItem>
      }
    }
    if stop.slot is some(slot) {
      <MenuItem on.click={move_to(stop.id, Slot { ..slot, day: days_after(slot.day, 1) })}>
        "Put off by a day"
      </MenuItem>
      <MenuItem on.click={move_to(stop.id, none)}>"Take out of the run"</MenuItem>
    }
  </Menu>
}
