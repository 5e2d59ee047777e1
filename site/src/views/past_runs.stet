// Asks what became of the repairs in runs that are over, since no crew will go to them now.
import ../desk
import ../edits

pub view PastRuns() {
  live ids = desk.all_promises
    .filter(promise => promise.outlook is :unconfirmed(_))
    .map(promise => promise.stop.id)

  if @ids.is_empty() { return }
  <div class="notice row">
    <span>
      "Not ticked off from shifts that have ended: {@ids.size.with_noun("repair", "repairs")}. Tick each on its job sheet, or settle them together."
    </span>
    <button class="small end" on.click={edits.tick_off(@ids)}>"All repaired"</button>
    <button class="small" on.click={edits.put_back(@ids)}>"Back to waiting"</button>
  </div>
}
