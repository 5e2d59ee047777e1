// Shows, in a run, the place where a refill fits.
import icons { Icon }
import ../edits
import ../rules/hours { length }
import ../rules/refills { Fit }
import ../rules/runs { Run }
import ../rules/stops { Stop }
import ../rules/trucks { Refill }
import ./words

pub data Offer { kind: Refill, added_minutes: Int, new_flags: Int }

pub fn Offer.new(fit: Fit, run: Run) -> Offer {
  Offer {
    kind: fit.kind,
    added_minutes: fit.run.returns - run.returns,
    new_flags: fit.new_flags(run),
  }
}

pub view RefillOffer(offer: Offer, ahead_of: Stop) {
  fn accept() {
    slot = ahead_of.slot else return
    edits.add_refill(offer.kind, slot, ahead_of: ahead_of.id)
  }

  <div class="offer">
    <Icon name={icons.factory}/>
    <p>
      <b>"{words.refill_name(offer.kind)} fits here"</b>
      " · +{length(offer.added_minutes)}"
      if offer.new_flags > 0 {
        ", which flags {offer.new_flags.with_noun("later stop", "later stops")}"
      }
    </p>
    <button
      class="small"
      aria-label="Add the refill before {words.stop_name(ahead_of)}"
      on.click={accept()}
    >
      "Add"
    </button>
  </div>
}
