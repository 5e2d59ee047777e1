// Short ways to build the values that the tests use.
import time { Date }
import ./grid { Along, Corner, Place }
import ./jobs { Depth, Report }

pub fn corner(code: Str) -> Corner { Corner.parse(code) else panic("that's on the grid") }

pub fn march(day: Int) -> Date { Date.of(2027, 3, day) else panic("that's a day in March") }

// The hole is a meter across, so each centimeter of depth takes 24 kg and 3 minutes. At the usual
// depth that's 240 kg, and 42 minutes with the setting up.
pub fn report(
  number: Int,
  at: Str = "A1",
  depth_cm: Depth = 10,
  due: Int = 10,
  along: Along = :street,
) -> Report {
  place = Place { corner: corner(at), along }
  Report { number, place, width_cm: 100, depth_cm, promised: march(due) }
}
