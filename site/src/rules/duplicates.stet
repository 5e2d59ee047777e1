// Points out reports that may be of the same hole. Only the dispatcher merges them.
import ./jobs { Job, nearby_blocks }
import ./sheet { Sheet }

// A job, with the id of its stop.
pub data Listed { key id: Int, job: Job }

pub data Pair { first: Listed, second: Listed }

fn unmade_jobs(sheet: Sheet) -> List<Listed> {
  sheet.stops.filter_map(stop => Listed { id: stop.id, job: try stop.unmade_job() })
}

// Callers name the nearest corner, so a hole in the middle of a block is reported at both ends.
fn look_alike(a: Job, b: Job) -> Bool {
  blocks = a.place().corner.blocks_to(b.place().corner)
  blocks == 0 or (blocks == 1 and a.place().road() == b.place().road())
}

fn are_kept_apart(sheet: Sheet, a: Job, b: Job) -> Bool {
  a.reports.any(one => b.reports.any(other => {
    sheet.kept_apart.has((one.number, other.number))
      or sheet.kept_apart.has((other.number, one.number))
  }))
}

pub fn likely_pairs(sheet: Sheet) -> List<Pair> {
  jobs = unmade_jobs(sheet).sorted_by(listed => listed.job.number())
  var pairs = List<Pair>()
  for i, first in jobs {
    for second in jobs[i + 1..] {
      if look_alike(first.job, second.job) and not are_kept_apart(sheet, first.job, second.job) {
        pairs.push(Pair { first, second })

        // One question for each job is enough. The next comes up when it's answered.
        break
      }
    }
  }

  pairs
}

pub fn keep_apart(edit sheet: Sheet, pair: Pair) {
  sheet.kept_apart.push((pair.first.job.number(), pair.second.job.number()))
}

// The other jobs that this one could be merged with, nearest first.
pub fn nearby(sheet: Sheet, id: Int) -> List<Listed> {
  corner = (sheet.job(id) else return []).place().corner
  unmade_jobs(sheet)
    .filter(other => other.id != id and corner.blocks_to(other.job.place().corner) <= nearby_blocks)
    .sorted_by(other => corner.blocks_to(other.job.place().corner))
}
