// The screen on which a day is planned.
import icons { Icon }
import ../desk
import ../edits
import ./board { Board }
import ./city_map { CityMap }
import ./day_chart { DayChart }
import ./day_picker { DayPicker }
import ./duplicate_review { DuplicateReview }
import ./new_report { NewReportButton }
import ./past_runs { PastRuns }
import ./planning { fill_runs }
import ./words

pub view Dispatch() {
  <div class="dispatch">
    <PastRuns/>
    <div class="row">
      <DayPicker/>
      <div class="end"><DuplicateReview/></div>
      <button
        data-tip="Slots in the waiting repairs that fit, earliest promise first"
        disabled={desk.waiting.is_empty() or desk.day_to_plan is none}
        on.click={fill_runs()}
      >
        <Icon name={icons.wand_sparkles}/>"Fill the runs"
      </button>
      <NewReportButton/>
    </div>
    <div class="overview"><CityMap/><DayChart/></div>
    <Board/>
  </div>
}
