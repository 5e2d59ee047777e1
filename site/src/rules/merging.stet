// Chooses which of two duplicates' places the merged job keeps.
import ./hours { Now }
import ./promises { is_planned_in_time }
import ./sheet { Sheet }
import ./sheet_spec { is_over }
import ./stops { Stop }

pub fn merge(edit sheet: Sheet, first: Int, second: Int, now: Now) {
  claim sheet == merged(old sheet, first, second) or sheet == merged(old sheet, second, first)

  // The promise is kept if either place would keep it.
  claim if is_planned_in_time(merged(old sheet, first, second), first, now) returns first_would {
    if is_planned_in_time(merged(old sheet, second, first), second, now) returns second_would {
      if first_would or second_would { keeps_either(sheet, first, second, now) }
    }
  }

  // Neither repair is taken out of the runs, or from a crew that's still to go to one that has gone
  // home. One is put off only from a run that's over, or to keep the promise.
  claim every id in [first, second] {
    if old sheet.stop(id)?.slot is some(planned) {
      any stays in [first, second] {
        sheet.stop(stays)?.slot is some(slot)
          and (is_over(planned, sheet.crews, now) or not is_over(slot, sheet.crews, now))
          and (slot.day <= planned.day
            or (is_over(planned, sheet.crews, now) and not is_over(slot, sheet.crews, now))
            or keeps_either(sheet, first, second, now))
      }
    }
  }

  (some(one), some(other)) = (sheet.stop(first), sheet.stop(second)) else return
  (stays, goes) = if is_better(sheet, other, one, now) { (second, first) } else { (first, second) }
  sheet.merge_into(stays, goes)
}

spec fn keeps_either(sheet: Sheet, first: Int, second: Int, now: Now) -> Bool {
  any id in [first, second] { is_planned_in_time(sheet, id, now) }
}

fn merged(sheet: Sheet, stays: Int, goes: Int) -> Sheet {
  var after = sheet
  after.merge_into(stays, goes)
  after
}

// It's tried on the whole sheet, since the job may grow, and the stop that goes may be in its run.
fn would_keep(sheet: Sheet, stays: Int, goes: Int, now: Now) -> Bool {
  is_planned_in_time(merged(sheet, stays, goes), stays, now)
}

// Of two runs, the better is the one that isn't over, then the one that would keep the promise, and
// then the sooner.
fn is_better(sheet: Sheet, stop: Stop, other: Stop, now: Now) -> Bool {
  mine = stop.slot else return false
  theirs = other.slot else return true
  has_ended = sheet.is_over(mine, now)
  if has_ended != sheet.is_over(theirs, now) { return not has_ended }
  keeps = would_keep(sheet, stop.id, other.id, now)
  if keeps != would_keep(sheet, other.id, stop.id, now) { return keeps }
  if mine.day != theirs.day { return mine.day < theirs.day }
  sheet.planned_visit(stop) is some(one)
    and sheet.planned_visit(other) is some(two)
    and one.starts < two.starts
}
