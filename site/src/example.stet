// The sheet that a first visit shows. Each of its runs has a different thing wrong with it.
import time { Date }
import ./rules/city { City }
import ./rules/grid { Along, Corner, Place, Road }
import ./rules/hours { Hours, days_after }
import ./rules/jobs { Depth, Report, Width }
import ./rules/lanes { KeepOpen }
import ./rules/sheet { Sheet }
import ./rules/stops { Slot }
import ./rules/trucks { Crew }

// Each has a position, a road, a width, a depth, the days until it's due, a crew and a note.
const holes: List<(Text, Along, Width, Depth, Int, Int?, Text)> = [
  ("E6", :street, 110, 10, 1, 1, "By the bus stop"),
  ("C3", :street, 120, 9, 0, 1, "Two flat tires reported"),
  ("B7", :avenue, 90, 10, 2, 1, ""),
  ("D10", :street, 130, 10, 0, 1, "Sunken trench patch"),
  ("B14", :street, 70, 8, 3, 1, ""),
  ("H12", :street, 80, 8, 0, 2, ""),
  ("E15", :avenue, 100, 10, 1, 2, "Northbound lane"),
  ("I16", :street, 90, 8, 2, 2, ""),
  ("K13", :street, 100, 9, 1, 2, "Holds water"),
  ("I7", :street, 60, 8, 2, 3, ""),
  ("H4", :avenue, 100, 8, 0, 3, "In the bike lane"),
  ("K2", :street, 90, 10, 1, 3, ""),
  ("K8", :street, 80, 7, 4, none, "Outside the library"),
  ("K8", :street, 95, 8, 0, none, "Near the library steps"),
  ("C4", :street, 100, 8, 5, none, "Hit it on the way to work"),
  ("F2", :street, 70, 6, 1, none, ""),
  ("A11", :avenue, 50, 5, 2, none, ""),
  ("J10", :street, 140, 12, 2, none, "At the school gate"),
  ("F13", :street, 60, 10, 3, none, "Next to a drain"),
  ("L5", :avenue, 40, 5, 4, none, ""),
  ("A2", :street, 110, 7, 6, none, ""),
]

fn between(from_hour: Int, to_hour: Int) -> Hours {
  Hours { from: from_hour * 60, to: to_hour * 60 }
}

fn keep_open(road: Road, hours: Hours, reason: Str) -> KeepOpen { KeepOpen { road, hours, reason } }

pub fn example_sheet(today: Date) -> Sheet {
  var sheet = Sheet(City {})
  sheet.city.keep_open = [
    keep_open(:street(6), between(7, 9), "Morning rush"),
    keep_open(:street(6), between(15, 18), "Evening rush"),
    keep_open(:avenue(4), between(6, 8), "Bus lane"),
    keep_open(:street(10), between(8, 9), "School drop-off"),
  ]

  sheet.add_crew(Crew {
    id: 1,
    name: "Alvarez",
    capacity_kg: 1000,
    hot_minutes: 330,
    shift: between(7, 15),
  })

  sheet.add_crew(Crew {
    id: 2,
    name: "Brennan",
    capacity_kg: 750,
    hot_minutes: 165,
    shift: between(7, 15),
  })

  sheet.add_crew(Crew {
    id: 3,
    name: "Chen",
    capacity_kg: 800,
    hot_minutes: 240,
    shift: between(7, 13),
  })

  for (code, along, width_cm, depth_cm, days, crew_id, note) in holes {
    place = Place { corner: Corner.parse(code) else panic("it's on the grid"), along }
    promised = days_after(today, days)
    id = sheet.add_report(Report { number: 0, place, width_cm, depth_cm, promised, note })
    if crew_id is some(crew) { sheet.move_stop(id, Slot { crew, day: today }) }
  }

  sheet
}
