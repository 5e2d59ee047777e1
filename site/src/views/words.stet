// How the page names things, so that every view says it the same way.
import ../rules/jobs { Job }
import ../rules/trucks { Crew }

const crew_colors = 6

// Which of the style sheet's crew colors a crew has.
pub fn color_number(crew: Crew) -> Int { (crew.id - 1).floor_mod(crew_colors) + 1 }

pub fn job_name(job: Job) -> Text { "#{job.number()} {job.place().title()}" }
