// The form for a new report, or for correcting one.
import time { Date }
import widgets/dialog { AlertDialog }
import ../desk
import ../rules/grid { Along, Corner, Place }
import ../rules/hours { days_after, length }
import ../rules/jobs { Depth, Report, Width, asphalt_kg, repair_minutes }
import ./words

const usual_days_to_repair = 3

// For a caller who hasn't measured the hole.
table RoughSize | label: Str     | width_cm: Width | depth_cm: Depth {
  small         | "Dinner plate" | 30              | 5
  medium        | "Car tire"     | 65              | 8
  large         | "Bathtub"      | 130             | 12
}

pub view ReportForm(existing: Report? = none, on.save: Report, on.close) {
  var position = existing.map(report => report.place.corner.code()) else ""
  var along = existing?.place.along else Along.street
  var width_cm: Width? = existing?.width_cm
  var depth_cm: Depth? = existing?.depth_cm
  var promised: Date? = existing?.promised else days_after(desk.today, usual_days_to_repair)
  var note = existing?.note else ""
  var has_tried = false
  live corner = Corner.parse(@position)
  live is_off_grid = @has_tried and @corner is none
  live title = if existing is some(report) {
    "Correct report #{report.number}"
  } else {
    "New report"
  }

  fn filled_in() -> Report? {
    Report {
      number: existing?.number else 0,
      place: Place { corner: try @corner, along: @along },
      width_cm: try @width_cm,
      depth_cm: try @depth_cm,
      promised: try @promised,
      note: @note.trim(),
    }
  }

  fn submit() {
    @has_tried = true
    if filled_in() is some(report) { on.save(report) }
  }

  <AlertDialog aria-label={@title} on.close={on.close()}>
    <form on.submit={submit()}>
      <h2>{@title}</h2>
      <div class="pair">
        <label>
          "Grid position"
          <input
            required
            autofocus
            placeholder="F7"
            aria-invalid={@is_off_grid}
            value={edit @position}
          />
        </label>
        <label>
          "The hole is in"
          <select value={edit @along}>
            for choice in Along.all {
              <option value={choice.name}>
                {@corner.map(corner => corner.road(choice).title()) else "the {choice.name}"}
              </option>
            }
          </select>
        </label>
      </div>
      if @is_off_grid { <p class="danger" role="alert">{words.off_grid}</p> }
      <div class="pair">
        <label>"Width (cm)" <input required inputmode="numeric" value={edit @width_cm}/></label>
        <label>"Depth (cm)" <input required inputmode="numeric" value={edit @depth_cm}/></label>
      </div>
      <div class="row">
        <span class="muted">"Or the size of a"</span>
        for size in RoughSize.all {
          <button
            type="button"
            class="small"
            on.click={(@width_cm, @depth_cm) = (size.width_cm, size.depth_cm)}
          >
            {size.label}
          </button>
        }
      </div>
      <label>"Promised by" <input required type="date" value={edit @promised}/></label>
      <label>"Note" <input value={edit @note}/></label>
      <footer>
        if @width_cm is some(width) and @depth_cm is some(depth) {
          kg = asphalt_kg(width, depth)
          <output class="start">"About {words.kg(kg)} and {length(repair_minutes(kg))}"</output>
        }
        <button type="button" on.click={on.close()}>"Cancel"</button>
        <button class="primary">"Save"</button>
      </footer>
    </form>
  </AlertDialog>
}
