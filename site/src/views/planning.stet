// Asks the planner to add to the day that's shown, and says how that went.
import widgets/toasts
import ../desk
import ../edits

pub fn fill_runs() {
  count = edits.fill_day()
  if count == 0 {
    return warn_none_added("No run can take a waiting repair and be free of flags.")
  }

  toasts.show(
    "Slotted in {count.with_noun("repair", "repairs")}, with {desk.waiting.size} still waiting."
  )
}

pub fn find_slot(id: Int) {
  if not edits.slot_in(id) {
    warn_none_added("No run on this day can take it and be free of flags.")
  }
}

// `no_room` is the reason to give if some crew still has time to work.
fn warn_none_added(no_room: Str) {
  reason = if desk.are_all_off {
    "No crew is working on this day."
  } else if desk.have_shifts_ended {
    "This day’s shifts have ended."
  } else {
    no_room
  }

  toasts.show(reason, kind: :warning)
}
