// The screen on which a day is planned.
import icons { Icon }
import widgets/toasts
import ../desk
import ../edits
import ./board { Board }
import ./city_map { CityMap }
import ./day_chart { DayChart }
import ./day_picker { DayPicker }
import ./duplicate_review { DuplicateReview }
import ./new_report { NewReportButton }
import ./past_runs { PastRuns }
import ./words

fn fill_runs() {
  count = edits.fill_day()
  if count == 0 and desk.are_all_off {
    toasts.show(words.all_off, kind: :warning)
  } else if count == 0 and desk.have_shifts_ended {
    toasts.show(words.shifts_ended, kind: :warning)
  } else if count == 0 {
    toasts.show("No run can take a waiting repair and be free of flags.", kind: :warning)
  } else {
    toasts.show(
      "Slotted in {count.with_noun("repair", "repairs")}, with {desk.waiting.size} still waiting."
    )
  }
}

pub view Dispatch() {
  <div class="dispatch">
    <PastRuns/>
    <div class="row">
      <DayPicker/>
      <div class="end"><DuplicateReview/></div>
      <button
        data-tip="Slots in the waiting repairs that fit, earliest promise first"
        disabled={desk.waiting.is_empty() or desk.day_to_plan is none}
        on.click={fill_runs()}
      >
        <Icon name={icons.wand_sparkles}/>"Fill the runs"
      </button>
      <NewReportButton/>
    </div>
    <div class="overview"><CityMap/><DayChart/></div>
    <Board/>
  </div>
}
