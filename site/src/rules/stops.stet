// A stop is something for a crew to drive to.
import json { Json }
import time { Date }
import ./hours { RunMinute }
import ./jobs { Job }
import ./trucks { Refill }

pub type Work = repair(Job) | refill(Refill)
pub Work is Json

// One crew's run on one day.
pub data Slot is Json { crew: Int, day: Date }

pub type HeldMinutes = Int where 0 <= it <= 240

// The not-before time of a stop that the crew may set out for as soon as it's free.
pub const any_time = 0

pub data Stop is Json {
  key id: Int,
  work: Work,
  slot: Slot? = none,
  // The crew parks until the lane may be closed, while its mix goes on cooling.
  waits_for_lane: Bool = false,
  repaired_on: Date? = none,
  // How much longer a repair takes in this run, as when a parked car has to be towed.
  held_minutes: HeldMinutes = 0,
  // The crew sets out for it no sooner than this, which is when the planner added it to a shift
  // that was under way. It's `any_time` for any other stop.
  not_before: RunMinute = 0,
}

pub fn Stop.job(self) -> Job? {
  if @work is :repair(job) { job } else { none }
}

pub fn Stop.unmade_job(self) -> Job? {
  if @is_repaired() { none } else { @job() }
}

pub fn Stop.is_repair(self) -> Bool { @work is :repair(_) }
pub fn Stop.is_repaired(self) -> Bool { @repaired_on is not none }
pub fn Stop.is_unmade(self) -> Bool { @is_repair() and not @is_repaired() }
pub fn Stop.is_waiting(self) -> Bool { @is_unmade() and @slot is none }
pub fn Stop.can_be_held_up(self) -> Bool { @is_unmade() and @slot is not none }

// A hold-up and a not-before time belong to the run where they were given.
pub fn Stop.move_to(edit self, slot: Slot?, not_before: RunMinute = any_time) {
  if slot != @slot { (@held_minutes, @not_before) = (0, not_before) }
  @slot = slot
}

pub fn Stop.kg(self) -> Int {
  if @work is :repair(job) { job.kg() } else { 0 }
}

// A refill that's only being tried out has no id yet. A sheet's ids begin at 1.
pub fn Stop.proposed_refill(kind: Refill, not_before: RunMinute) -> Stop {
  Stop { id: 0, work: :refill(kind), not_before }
}
