// The waiting repairs and each crew's run, as columns to drag stops between.
import icons { Icon }
import extra/sortable
import widgets/toasts
import ../desk
import ../edits
import ../rules/hours { Now, clock }
import ../rules/promises { obstacles_to }
import ../rules/refills { Fit }
import ../rules/runs { Run }
import ../rules/sheet { Sheet }
import ../rules/stops { Slot, Stop }
import ../rules/trucks { Crew }
import ./refill_offer { Offer }
import ./stop_card { Card, StopCard }
import ./words

fn waiting_card(stop: Stop, sheet: Sheet, now: Now) -> Card {
  job = stop.job() else panic("only repairs wait")
  Card { stop, obstacles: obstacles_to(job, sheet, now) }
}

fn cards_of(run: Run, fit: Fit?) -> List<Card> {
  var cards = List<Card>()
  for i, visit in run.visits { cards.push(Card { stop: visit.stop, visit, number: i + 1 }) }
  if fit is some(found) {
    cards[found.index].offer = Offer(found, run)
  } else if run.first_bad_mix() is some(bad) {
    cards[bad].is_beyond_refill = true
  }

  cards
}

// The first column is for the repairs that are waiting, and the crews' follow it.
fn drop_card(move: sortable.Move<Int>) {
  if move.from.list == 0 and move.to.list == 0 { return }
  if move.from.list != move.to.list and desk.sheet.stop(move.id)?.is_repaired() == true {
    return toasts.show("A repair that’s been ticked off stays in its run.", kind: :warning)
  }

  driver: read Crew? = desk.sheet.crews.get(move.to.list - 1)
  if move.from.list != move.to.list and driver is some(crew) and desk.is_off(crew) {
    return toasts.show(words.day_off(crew), kind: :warning)
  }

  slot = driver.map(crew => Slot { crew: crew.id, day: desk.day })
  edits.move_stop(move.id, slot, ahead_of: move.before)
}

fn add_refill(crew: Int) {
  slot = Slot { crew, day: desk.day }
  edits.add_refill(:fresh, slot)
}

fn switch_day(crew: Int, is_working: Bool) {
  count = edits.switch_day(Slot { crew, day: desk.day }, is_working)
  if not is_working { toasts.show(words.sent_back(count)) }
}

pub view Board() {
  live lists = [desk.waiting.map(stop => waiting_card(stop, desk.sheet, desk.now))]
    + List.filled_by(desk.runs.size, i => cards_of(desk.runs[i], desk.fits[i]))
  live board = sortable.board(
    @lists,
    card => card.stop.id,
    card => words.stop_name(card.stop),
    on.move: drop_card(value),
  )

  <div class="board">
    <section class="column waiting">
      <header>
        <h2>"Waiting " <span class="badge">"{desk.waiting.size}"</span></h2>
        <p>"Earliest promise first. Drag one into a run."</p>
      </header>
      <sortable.Column board={@board} index={0} label="Waiting" class="cards">
        view row(card) { <StopCard card={card}/> }
      </sortable.Column>
      if desk.waiting.is_empty() { <footer>"Nothing is waiting."</footer> }
    </section>
    for i, run in desk.runs key run.crew.id {
      is_off = desk.is_off(run.crew)
      <section class="column run crew-{words.color_number(run.crew)}" class.off={is_off}>
        <header>
          <h2>
            <i class="crew-dot"></i>
            {run.crew.name} if is_off { " " <span class="badge warning">"Off"</span> }
          </h2>
          if desk.day >= desk.today {
            <label>
              <input
                type="checkbox"
                role="switch"
                aria-label="{run.crew.name} is working"
                checked={not is_off}
                on.change={switch_day(run.crew.id, checked)}
              />
              "Working"
            </label>
          }
          <p>{words.run_summary(run)}</p>
        </header>
        <sortable.Column board={@board} index={i + 1} label="{run.crew.name}’s run" class="cards">
          view row(card) { <StopCard card={card}/> }
        </sortable.Column>
        <footer>
          <span>
            if is_off and run.visits.is_empty() {
              "Nothing can be added on a day off."
            } else if run.visits.is_empty() {
              "Drag a repair here."
            } else {
              "Back at {clock(run.returns)}"
            }
          </span>
          <button
            class="ghost small"
            aria-label="Add a refill for {run.crew.name}"
            disabled={is_off}
            on.click={add_refill(run.crew.id)}
          >
            <Icon name={icons.plus}/>"Refill"
          </button>
        </footer>
      </section>
    }
  </div>
}
