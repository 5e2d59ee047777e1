// The screen for the facts that change less often than the reports do.
import widgets/toasts
import ../desk
import ../edits
import ../rules/city { City }
import ../rules/grid { Corner }
import ./crew_list { CrewList }
import ./housekeeping { Housekeeping }
import ./lane_hours { LaneHours }
import ./words

fn move_plant(typed: Str) {
  plant = Corner.parse(typed) else return toasts.show(words.off_grid, kind: :error)
  edits.set_city(City { ..desk.sheet.city, plant })
}

pub view Setup() {
  <div class="page">
    <Housekeeping/>
    <CrewList/>
    <LaneHours/>
    <PlantAndTravel city={desk.sheet.city}/>
  </div>
}

view PlantAndTravel(city: City) {
  <section class="panel stack">
    <hgroup>
      <h2>"Plant and travel"</h2>
      <p>
        "A fresh load replaces the old mix and restarts the cooling clock. A top-up only adds to it."
      </p>
    </hgroup>
    <div class="columns">
      <label>
        "Plant’s grid position" <input value={city.plant.code()} on.change={move_plant(value)}/>
      </label>
      <label>
        "Minutes to drive a block"
        <input
          inputmode="numeric"
          value={city.block_minutes}
          on.change={edits.set_city(City { ..city, block_minutes: value })}
        />
      </label>
      <label>
        "Minutes for a fresh load"
        <input
          inputmode="numeric"
          value={city.fresh_minutes}
          on.change={edits.set_city(City { ..city, fresh_minutes: value })}
        />
      </label>
      <label>
        "Minutes for a top-up"
        <input
          inputmode="numeric"
          value={city.top_up_minutes}
          on.change={edits.set_city(City { ..city, top_up_minutes: value })}
        />
      </label>
    </div>
  </section>
}
