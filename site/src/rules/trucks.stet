// What a crew's truck carries, and what a visit to the plant does to that.
import json { Json }
import ./calendar { Calendar }
import ./hours { Hours }

pub type Capacity = Int where 50 <= it <= 20_000, "A truck carries from 50 to 20,000 kg."
pub type HotMinutes = Int where 15 <= it <= 1440, "Mix stays hot for 15 to 1,440 minutes."

pub data Crew is Json {
  key id: Int,
  name: Text,
  capacity_kg: Capacity,
  hot_minutes: HotMinutes,
  shift: Hours,
  calendar: Calendar = Calendar {},
}

// A fresh load replaces whatever is left in the truck. A top-up goes on top of it.
pub type Refill = fresh | top_up
pub Refill is Json

// `hot_until` is when the oldest mix on board becomes too cold to lay.
pub data Load { kg: Int, hot_until: Int }

pub fn Crew.fresh_load(self, loaded_at: Int) -> Load {
  Load { kg: @capacity_kg, hot_until: loaded_at + @hot_minutes }
}

pub fn Load.refilled(self, refill: Refill, crew: Crew, loaded_at: Int) -> Load {
  match refill {
    :fresh => crew.fresh_load(loaded_at)
    :top_up => Load { kg: crew.capacity_kg, hot_until: @hot_until }
  }
}

// A hole that needs more than there is takes all of it, and isn't finished.
pub fn Load.after_laying(self, kg: Int) -> Load {
  Load { kg: max(0, @kg - kg), hot_until: @hot_until }
}
