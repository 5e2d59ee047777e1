// A report is what one caller said. A job is one pothole, with every report of it.
import json { Json }
import time { Date }
import ./grid { Place }

pub type Width = Int where 10 <= it <= 300, "A pothole is from 10 to 300 cm across."
pub type Depth = Int where 1 <= it <= 40, "A pothole is from 1 to 40 cm deep."

// Reports that are further apart than this aren't of the same hole.
pub const nearby_blocks = 2

const kg_per_cubic_meter = 2400
const setup_minutes = 12
const kg_laid_per_minute = 8

pub data Report is Json {
  key number: Int,
  place: Place,
  width_cm: Width,
  depth_cm: Depth,
  promised: Date,
  note: Text = "",
}

// A crew cuts the hole square before filling it.
pub fn asphalt_kg(width_cm: Width, depth_cm: Depth) -> Int {
  claim result >= 1

  // It's enough to fill the hole, with less than a kilogram over. A cubic centimeter weighs 2.4 g.
  claim (result - 1) * 10_000 < width_cm * width_cm * depth_cm * 24 <= result * 10_000

  (width_cm * width_cm * depth_cm * kg_per_cubic_meter).ceil_div(1_000_000)
}

pub fn repair_minutes(kg: Int) -> Int { setup_minutes + kg.ceil_div(kg_laid_per_minute) }

pub fn Report.kg(self) -> Int { asphalt_kg(@width_cm, @depth_cm) }

pub data Job is Json { reports: List<Report> } where reports.size >= 1

pub fn Job.new(report: Report) -> Job { Job { reports: [report] } }

// The first report says where the crew goes, and gives the job its number.
pub fn Job.place(self) -> Place { @reports[0].place }
pub fn Job.number(self) -> Int { @reports[0].number }

// The hole is filled once, with enough for the largest size that anyone reported.
pub fn Job.kg(self) -> Int {
  claim any report in @reports { report.kg() == result }
  claim every report in @reports { report.kg() <= result }

  @reports.map(report => report.kg()).max() else panic("a job has a report")
}

pub fn Job.promised(self) -> Date {
  claim any report in @reports { report.promised == result }
  claim every report in @reports { result <= report.promised }

  @reports.map(report => report.promised).min() else panic("a job has a report")
}

pub fn Job.minutes(self) -> Int {
  // It takes 12 minutes, and one more for each 8 kg or part of that.
  claim (result - 13) * 8 < @kg() <= (result - 12) * 8

  repair_minutes(@kg())
}

pub fn Job.merged_with(self, other: Job) -> Job {
  claim result.reports == @reports + other.reports
  claim result.kg() == max(@kg(), other.kg())
  claim result.promised() == @promised() or result.promised() == other.promised()

  // Nobody who was given a date has it put back.
  claim every report in @reports + other.reports { result.promised() <= report.promised }

  Job { reports: @reports + other.reports }
}

// Whether this correction moves a merged report to a corner that's near none of the others.
pub fn Job.is_left_by(self, corrected: Report) -> Bool {
  corner = corrected.place.corner
  others = @reports.filter(report => report.number != corrected.number)
  @reports.any(report => report.number == corrected.number and report.place.corner != corner)
    and not others.is_empty()
    and others.all(other => other.place.corner.blocks_to(corner) > nearby_blocks)
}
