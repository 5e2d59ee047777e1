// The facts about the city that every crew's estimates share.
import json { Json }
import ./grid { Corner }
import ./lanes { KeepOpen }
import ./trucks { Refill }

pub type BlockMinutes = Int where 1 <= it <= 30, "A block takes from 1 to 30 minutes."
pub type PlantMinutes = Int where 1 <= it <= 240, "Loading takes from 1 to 240 minutes."

pub data City is Json {
  plant: Corner = Corner { street: 7, avenue: 9 },
  block_minutes: BlockMinutes = 2,
  fresh_minutes: PlantMinutes = 20,
  top_up_minutes: PlantMinutes = 10,
  keep_open: List<KeepOpen> = [],
}

pub fn City.drive_minutes(self, from: Corner, to: Corner) -> Int {
  from.blocks_to(to) * @block_minutes
}

pub fn City.refill_minutes(self, refill: Refill) -> Int {
  match refill {
    :fresh => @fresh_minutes
    :top_up => @top_up_minutes
  }
}
