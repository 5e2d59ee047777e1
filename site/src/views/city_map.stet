// The grid, with the day's routes and the potholes that are still waiting.
import extra/zoomable { Zoomable }
import ../desk
import ../rules/grid { Corner, Road, all_roads, avenue_count, street_count, street_letter }
import ../rules/refills { Fit }
import ../rules/runs { Run }
import ../rules/stops { Stop }
import ./words

const block = 32
const width = (avenue_count + 1) * block
const height = (street_count + 1) * block - 12

data Pin {
  key id: Int,
  corner: Corner,
  title: Text,
  label: Text = "",
  color: Int = 0,
  is_flagged: Bool = false,
}

fn x_of(corner: Corner) -> Int { corner.avenue * block }
fn y_of(corner: Corner) -> Int { corner.street * block }

fn road_path(road: Road) -> Text {
  match road {
    :street(street) => "M{block} {street * block}H{avenue_count * block}"
    :avenue(avenue) => "M{avenue * block} {block}V{street_count * block}"
  }
}

// Each crew's line is nudged aside, so that two in one road can both be seen.
fn route_path(run: Run, plant: Corner, index: Int) -> Text {
  nudge = (index % 3 - 1) * 3
  corners = run.visits.map(visit => visit.arrival.corner) + [plant]
  legs = corners.map(corner => "H{x_of(corner) + nudge}V{y_of(corner) + nudge}")
  "M{x_of(plant) + nudge} {y_of(plant) + nudge}{legs.join("")}"
}

// The way to the plant and back, for a refill that's on offer. One that comes first has no way
// there.
fn detour_path(fit: Fit) -> Text {
  corners = fit.run.visits[max(0, fit.index - 1)..fit.index + 2].map(visit => visit.arrival.corner)
  "M{corners.map(corner => "{x_of(corner)} {y_of(corner)}").join("L")}"
}

fn pins_for(runs: [Run], waiting: [Stop]) -> List<Pin> {
  var pins = List<Pin>()
  for run in runs {
    for i, visit in run.visits {
      job = visit.stop.job() else continue
      pins.push(Pin {
        id: visit.stop.id,
        corner: job.place().corner,
        title: "{words.job_name(job)}, {run.crew.name}’s stop {i + 1}",
        label: "{i + 1}",
        color: words.color_number(run.crew),
        is_flagged: visit.is_flagged(),
      })
    }
  }

  for stop in waiting {
    job = stop.job() else continue
    pins.push(Pin {
      id: stop.id,
      corner: job.place().corner,
      title: "{words.job_name(job)}, waiting",
    })
  }

  pins
}

pub view CityMap() {
  live city = desk.sheet.city
  live pins = pins_for(desk.runs, desk.waiting)

  <section class="panel" aria-label="Map">
    <Zoomable label="Map of the routes">
      <svg viewBox="0 0 {width} {height}">
        for i, road in all_roads() key i { <path class="road" d={road_path(road)}/> }
        for i, rule in @city.keep_open key i { <path class="road busy" d={road_path(rule.road)}/> }
        for street in 1..=street_count {
          <text class="axis" x="11" y={street * block}>{street_letter(street)}</text>
        }
        for avenue in 1..=avenue_count {
          <text class="axis" x={avenue * block} y="11">"{avenue}"</text>
        }
        for i, run in desk.runs key run.crew.id {
          <path
            class="route crew-{words.color_number(run.crew)}"
            d={route_path(run, @city.plant, i)}
          />
        }
        for i, offered in desk.fits key i {
          fit = offered else continue
          <path class="detour crew-{words.color_number(fit.run.crew)}" d={detour_path(fit)}/>
        }
        <g class="plant" transform="translate({x_of(@city.plant)} {y_of(@city.plant)})">
          <rect x="-23" y="-11" width="46" height="22" rx="5"/>
          <text>"Plant"</text>
        </g>
        for i, pin in @pins {
          <MapPin pin={pin} pins_under={@pins[..i].count(other => other.corner == pin.corner)}/>
        }
      </svg>
    </Zoomable>
    <ul class="legend">
      <li><i class="key-waiting"></i>"Waiting"</li>
      <li><i class="key-flagged"></i>"Flagged"</li>
      <li><i class="key-busy"></i>"Lane hours"</li>
    </ul>
  </section>
}

// Pins at one corner fan out, up to a point. Tab skips them, since each has a card on the board.
view MapPin(pin: Pin, pins_under: Int) {
  shift = min(pins_under, 2) * 11

  <g
    class="pin crew-{pin.color}"
    class.flagged={pin.is_flagged}
    transform="translate({x_of(pin.corner) + shift} {y_of(pin.corner) - shift})"
    role="button"
    tabindex="-1"
    aria-label={pin.title}
    data-tip={pin.title}
    on.click={desk.show_job(pin.id)}
    on.keydown.enter.prevent={desk.show_job(pin.id)}
  >
    if pin.is_flagged { <circle class="halo" r="17"/> }
    <circle class="dot" r={if pin.label.is_empty() { 8 } else { 13 }}/>
    <text>{pin.label}</text>
  </g>
}
