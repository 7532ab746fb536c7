// The form in which a chemist records what they take.
import widgets/toasts
import ../../share/amounts { Amount, Stock }
import ../../share/holding
import ../../src/booking_lists { ShownBooking }
import ../../src/inventory { ShownBottle, ShownMaterial }
import ../../src/records { Detail }
import ../../src/withdrawals
import ./form_parts { FormButtons, FormDialog, UnitField }
import ./words { mg }

// `covered` is what the reader's booking of the bottle's batch covers.
data Source { batch_id: Text, lot: Text, is_freed: Bool, covered: Stock, bottle: ShownBottle }

fn Source.limit(self) -> Stock { holding.offered(@bottle.left, @bottle.free, @covered) }

// Here and below, `own` has the reader's bookings of the material, oldest first.
pub fn can_take(material: ShownMaterial, own: [ShownBooking]) -> Bool {
  material.free > 0 or own.any(it => it.covered > 0)
}

pub view TakeDialog(material: ShownMaterial, own: List<ShownBooking>, on.close) {
  // The choice is fixed when the form opens. If it followed the shelf, someone else's withdrawal
  // could switch it to a bottle that this chemist isn't holding.
  var chosen = suggested_bottle(material, own)
  live choices = sources(material, own).filter(it => it.limit() > 0 or it.bottle.number == @chosen)

  fn save(amount: Amount, experiment: Detail) {
    await Server.withdrawals.record(@chosen, amount, experiment)
    toasts.show("Recorded {mg(amount)} of {material.plan.name}.", kind: :success)
    await on.close()
  }

  <FormDialog title="Take {material.plan.name}" on.close={on.close()}>
    // allow(unchecked-edit): This only adds a withdrawal, and replaces nothing.
    <form on.submit={await save(form)}>
      <fieldset class="choices">
        <legend>"From"</legend>
        for source in @choices key source.bottle.number {
          number = source.bottle.number
          <label>
            <input
              type="radio"
              name="bottle"
              aria-label="Bottle {number}"
              checked={@chosen == number}
              on.change={@chosen = number}
            />
            <span>
              <strong>"Bottle {number}"</strong>
              <small>{whereabouts(source)}</small>
              if source.covered > 0 {
                <small>"The lot has {mg(source.covered)} booked for you."</small>
              }
            </span>
            <span class="limit">"up to {mg(source.limit())}"</span>
          </label>
        }
      </fieldset>
      <UnitField
        label="Amount"
        name="amount"
        hint="A usual experiment takes {mg(material.plan.experiment_size)}."
        required
        autofocus
      />
      <div>
        <label>
          "Experiment"
          <input
            name="experiment"
            aria-label="Experiment"
            placeholder="Notebook page or device run"
            autocomplete="off"
          />
          <small>"Optional. Only you and the stewards can read it."</small>
        </label>
      </div>
      <FormButtons submit="Record" on.cancel={on.close()}/>
    </form>
  </FormDialog>
}

// The bottles of the batches that may be used, oldest first.
fn sources(material: ShownMaterial, own: [ShownBooking]) -> List<Source> {
  batches = material.others.filter(it => it.standing is :freed) + [material.in_use]
  batches.flat_map(batch => batch.bottles.map(bottle => Source {
    batch_id: batch.id,
    lot: batch.lot.number,
    is_freed: batch.standing is :freed,
    covered: own.first_where(it => it.batch_id == batch.id)?.covered else 0,
    bottle,
  }))
}

// This is the oldest bottle that has enough for an experiment, so that remainders get used up.
// Someone with a booking is kept to its lot, since a change of lot can shift their results.
fn suggested_bottle(material: ShownMaterial, own: [ShownBooking]) -> Int {
  booking = own.first_where(it => it.covered > 0)
  choices = sources(material, own).filter(it => booking is none or booking?.batch_id == it.batch_id)
  enough = choices.first_where(it => it.limit() >= material.plan.experiment_size)
  (enough else choices.max_by(it => it.limit()) else panic("a batch has a bottle")).bottle.number
}

fn whereabouts(source: Source) -> Text {
  lot: Text = if source.is_freed { "Freed lot {source.lot}" } else { "Lot {source.lot}" }
  if source.bottle.place.is_blank() { lot } else { "{lot} · {source.bottle.place}" }
}
